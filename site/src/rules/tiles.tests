expect matching(tile => tile % 12 == 11) == [11, 23, 35]
expect rarest([], _ => 1).is_empty()

test "the rarest are all of the candidates that have the fewest copies, and no others" {
  copies = [0, 3, 2, 5, 2]
  expect rarest([1, 2, 3, 4], tile => copies[tile]) == [2, 4]
}
