fn deciding_of(gains: [Int]) -> Int? {
  deciding(gains.map(gain => Figure { head: :days, period: :later, gain }))
}

test "the deciding figure favours the better order, even when the other's is larger" {
  expect deciding_of([-9, 4, 6]) == 2 and deciding_of([9, -4, -6]) == 2
}

test "of two deciding figures the earlier is named, and with no lead, none" {
  expect deciding_of([1, 5, 5]) == 1 and deciding_of([-1, -5, -5]) == 1
  expect deciding_of([5, -5]) is none and deciding_of([0, 0]) is none
}
