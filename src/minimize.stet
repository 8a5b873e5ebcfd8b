// Finds a local minimum of a smooth function by BFGS, with a backtracking line search.
import math

const dimensions = 4
const max_steps = 1000  // A fit usually takes under 50.
const max_move = 1.0    // Along any axis, in one step.
const flat_slope = 1e-9

pub type Vector = [F64; dimensions]
type Matrix = [Vector; dimensions]

pub data Reading { value: F64, gradient: Vector }

// Returns none if the function has no value at `start`, or is still falling after `max_steps`.
pub fn minimum(start: Vector, f: fn(Vector) -> Reading) -> Vector? {
  var at = start, here = f(start), inverse_hessian = identity()
  if not here.value.is_finite() { return none }

  for _ in 0..max_steps {
    if largest(here.gradient) <= flat_slope { return at }
    direction = map_axes(inverse_hessian, row => -math.dot(row, here.gradient))
    if line_search(at, here, direction, f) is some((next, there)) {
      update(edit inverse_hessian, plus(next, -1.0, at), plus(there.gradient, -1.0, here.gradient))
      (at, here) = (next, there)
    } else if inverse_hessian == identity() {
      return at  // Even straight downhill, there's no gain that rounding wouldn't hide.
    } else {
      inverse_hessian = identity()
    }
  }

  none
}

// Halves the step until the function falls by a fair part of what its slope promises.
fn line_search(
  at: Vector,
  here: Reading,
  direction: Vector,
  f: fn(Vector) -> Reading,
) -> (Vector, Reading)? {
  fall = -math.dot(here.gradient, direction)
  var length = min(1.0, max_move / largest(direction))
  while length * fall > F64.epsilon() * (1.0 + here.value.abs()) {
    next = plus(at, length, direction)
    there = f(next)
    if there.value < here.value - 1e-4 * length * fall { return (next, there) }
    length /= 2.0
  }

  none
}

// Learns from how the gradient changed over a step.
fn update(edit inverse_hessian: Matrix, step: Vector, change: Vector) {
  curvature = math.dot(step, change)
  if curvature <= 0.0 { return }  // The update would let a later step point uphill.

  expected = map_axes(inverse_hessian, row => math.dot(row, change))
  gain = 1.0 + math.dot(change, expected) / curvature
  for i in 0..dimensions {
    for j in 0..dimensions {
      inverse_hessian[i][j] += (
        gain * step[i] * step[j] - expected[i] * step[j] - step[i] * expected[j]
      ) / curvature
    }
  }
}

fn identity() -> Matrix {
  var matrix = [[0.0; dimensions]; dimensions]
  for i in 0..dimensions { matrix[i][i] = 1.0 }
  matrix
}

pub fn map_axes<T>(items: [T; dimensions], f: fn(T) -> F64) -> Vector {
  var mapped = [0.0; dimensions]
  for i, item in items { mapped[i] = f(item) }
  mapped
}

// Returns `base + factor * other`.
pub fn plus(base: Vector, factor: F64, other: Vector) -> Vector {
  var sum = base
  for i in 0..dimensions { sum[i] += factor * other[i] }
  sum
}

fn largest(vector: Vector) -> F64 {
  var most = 0.0
  for x in vector { most = max(most, x.abs()) }
  most
}
