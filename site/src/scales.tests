fn figures_with(copies: Int) -> Figures {
  Figures { copies, rarest: 1, is_source_free: false, is_all_complete: false }
}

fn level_course(last_second: Size, copies: Int) -> Course {
  Course { moments: List.filled(last_second + 1, figures_with(copies)) }
}

test "zero is on the floor, and each doubling has the same height" {
  scales = Scales.fit(level_course(53, 10_000), none, figures_with(0))
  expect scales.up(0) == 0.0
  for level in 1..=15 {
    expect (scales.up(1 << (level - 1)) - F64(level) * 100 / 15).abs() < 1e-9
  }

  expect scales.labeled_copies() == [0, 16, 512, 16_384]
  expect scales.labeled_seconds() == [0, 20, 40, 60]
}

test "a line has a point for each moment" {
  scales = Scales { seconds: 20, seconds_per_label: 10, levels: 5 }
  expect scales.points([0, 1, 16]) == "0.00,100.00 5.00,80.00 10.00,0.00"
}

type Length = Int where 0 <= it <= 3000

test "both tries and the world on show fit, from 0, with a few labels" (
  seconds: (Length, Length),
  copies: [u16; 3],
) {
  (course, faint) = (level_course(seconds.0, copies[0]), level_course(seconds.1, copies[1]))
  scales = Scales.fit(course, faint, figures_with(copies[2]))
  expect scales.across(0) == 0.0 and scales.across(max(seconds.0, seconds.1)) < 100
  expect scales.second_at(scales.across(seconds.0)) == seconds.0
  for count in copies { expect 0 <= scales.up(count) <= 100 }
  expect 2 <= scales.labeled_seconds().size <= 6
}
