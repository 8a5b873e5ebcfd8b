import ./plain

// Each person's spending is in cents, and is 0 if they didn't order.
fn group_of(cents: [Int]) -> GroupTotals {
  GroupTotals { people: cents.size, spent: cents.filter(one => one > 0).map(one => i128(one)) }
}

fn compared(reminded: [Int], held_out: [Int]) -> Text {
  comparison(group_of(reminded), group_of(held_out))
}

test "both figures are blank if a group is empty" {
  expect compared([5], []) == "," and compared([], [5, 0]) == ","
}

test "half a cent of extra spending goes away from zero, and less than that leaves no sign" {
  expect compared([1], [1, 0]).starts_with("0.01,")
  expect compared([0], [1, 0]).starts_with("-0.01,")
  expect compared([0], [1, 0, 0]).starts_with("0.00,")
  expect compared([500, 0, 0], [1001, 0]).starts_with("-10.02,")
}

// With one spender, and groups of 1 and 4, the margin is 0.98 of what was spent.
test "half a cent of margin goes up" {
  expect compared([25], [0, 0, 0, 0]) == "0.25,0.25"
  expect compared([26], [0, 0, 0, 0]) == "0.26,0.25"
  expect compared([75], [0, 0, 0, 0]) == "0.75,0.74"
}

test "the largest amounts are exact, however little they differ" {
  most = Int.max_value()
  expect compared([most, most], [most]) == "0.00,0.00"
  expect compared([most], [most - 100]) == "1.00,1.96"
  expect compared([0, 0], [most, most]) == "-184467440737095516.14,208744560069915530.64"
}

type People = List<u16> where 1 <= it.size <= 50

test "the margin is the plain formula's, to the nearest cent" (reminded: People, held_out: People) {
  (one, other) = (reminded.map(cents => Int(cents)), held_out.map(cents => Int(cents)))
  found = F64(Int(margin(group_of(one), group_of(other))))
  expect (found - plain.margin(one, other)).abs() < 0.500_001
}
