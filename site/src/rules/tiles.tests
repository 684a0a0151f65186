expect matching(tile => tile % 12 == 11) == [11, 23, 35]
expect rarest([], 0, _ => 1) is none

test "luck chooses among the rarest candidates, and no others" {
  copies = [0, 3, 2, 5, 2]
  choices = List.filled_by(4, luck => rarest([1, 2, 3, 4], luck, tile => copies[tile]))
  expect choices == [some(2), some(4), some(2), some(4)]
}
