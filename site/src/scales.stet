// Where things go on the chart, in percent of its width and of its height above the floor.
import ./course { Course, Figures }

const shortest_span = 20

// The copies' scale is labeled at the floor, and at this many even steps above it.
const labeled_steps = 3

// A level is the height of one doubling. One copy is a level above the floor.
pub data Scales { seconds: Int, seconds_per_label: Int, levels: Int }

// There's room for both tries, and for a change that no moment has yet.
pub fn Scales.fit(course: Course, faint: Course?, shown: Figures) -> Scales {
  last_second = max(course.last_second(), faint?.last_second() else 0)
  most = max(shown.copies, max(most_copies(course), faint.map(most_copies) else 0))

  // The scale goes on past the last moment, and a tap there shows the latest state.
  span = max(last_second + 1, shortest_span)
  seconds_per_label = round_step(span.ceil_div(5))
  var levels = labeled_steps
  while copies_at(levels) < most { levels += labeled_steps }
  Scales { seconds: span.round_up(seconds_per_label / 2), seconds_per_label, levels }
}

fn most_copies(course: Course) -> Int {
  course.moments.max_by(figures => figures.copies)?.copies else 0
}

fn copies_at(level: Int) -> Int {
  if level == 0 { 0 } else { 1 << (level - 1) }
}

// The first of 10, 20, 50, 100, 200 and so on that's large enough.
fn round_step(least: Int) -> Int {
  var power = 10
  loop {
    if [power, power * 2, power * 5].first_where(step => step >= least) is some(step) {
      return step
    }

    power *= 10
  }
}

pub fn Scales.across(self, second: Int) -> F64 { F64(second) * 100 / F64(@seconds) }

// The nearest second to a pointer, which may have been dragged past either end.
pub fn Scales.second_at(self, percent: F64) -> Int {
  (percent / 100 * F64(@seconds)).round().to_int_clamped(0, @seconds)
}

pub fn Scales.up(self, copies: Int) -> F64 {
  if copies == 0 { 0.0 } else { (1 + F64(copies).log2()) * 100 / F64(@levels) }
}

pub fn Scales.labeled_seconds(self) -> List<Int> {
  List.filled_by(@seconds / @seconds_per_label + 1, step => step * @seconds_per_label)
}

pub fn Scales.labeled_copies(self) -> List<Int> {
  List.filled_by(labeled_steps + 1, step => copies_at(step * @levels / labeled_steps))
}

// An SVG's points, whose y runs down, for a count at each second.
pub fn Scales.points(self, counts: [Int]) -> Text {
  var points = List<Text>()
  for second, count in counts {
    points.push("{@across(second).to_fixed(2)},{(100 - @up(count)).to_fixed(2)}")
  }

  points.join(" ")
}
