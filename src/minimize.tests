// Rosenbrock's curved valley, whose lowest point is at 1 on every axis.
fn valley(at: Vector) -> Reading {
  var value = 0.0, gradient = [0.0; 4]
  for i in [0, 2] {
    (across, along) = (at[i + 1] - at[i] * at[i], 1.0 - at[i])
    value += 100.0 * across * across + along * along
    gradient[i] = -400.0 * at[i] * across - 2.0 * along
    gradient[i + 1] = 200.0 * across
  }

  Reading { value, gradient }
}

test "follows a curved valley to its lowest point" (start: [i8; 4]) {
  found = minimum(map_axes(start, x => F64(x) / 32.0), valley) else panic("there's a minimum")
  expect found.all(x => (x - 1.0).abs() < 1e-6)
}

test "says so when there's no minimum" {
  expect minimum([0.0; 4], at => Reading { value: at[0], gradient: [1.0, 0.0, 0.0, 0.0] }) is none
  expect minimum([0.0; 4], _ => Reading { value: F64.nan(), gradient: [0.0; 4] }) is none
}
