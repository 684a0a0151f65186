import shading { vec2 }
import test_tabs { css, wait }
import ../viewer { Viewer }

with test_tabs

const source_place = vec2(6, 8)
const other_place = vec2(16, 8)
const link_place = vec2(11, 8)

const no_results: List<Text> = ["Source free: not yet", "All complete: not yet"]

fn both_at(second: Int) -> List<Text> {
  ["Source free at {second} s", "All complete at {second} s"]
}

// A source and one other peer, right after Start over.
fn open_pair() -> Viewer {
  viewer = Viewer()
  viewer.remove_everyone()
  viewer.tap("Link", source_place)
  viewer.drag("Link", source_place, other_place)
  viewer.tap("Drop", source_place)
  viewer.tab.click("Start over")
  viewer
}

// Unpauses, and waits.
fn Viewer.play(self, time: Duration) {
  expect @tab.attribute("Pause", "aria-pressed") == "true"
  @tab.click("Pause")
  wait(time)
}

// Reads the count at each second off one of the chart's lines, by the label at the top of the
// scale.
fn Viewer.counts_on(self, line: Str) -> List<Int> {
  top = @tab.texts(css(".copies-label"))[3].replace(",", "").to_float() else panic("it's a number")
  points = @tab.attribute(css(line), "points") else panic("a line has points")
  points.words().list().map(point => {
    height = 1 - (point.cut(',').1?.to_float() else panic("a point has a y")) / 100
    if height == 0 {
      0
    } else {
      ((top * 2).pow(height) / 2).round().to_int_clamped(0, 99_999)
    }
  })
}

// The pair's source sends two tiles a second, and each is a copy from the tick after.
fn pair_copies() -> List<Int> {
  List.filled_by(20, second => 36 + (second * 2 - 1).clamp(0, 36))
}

test "the pair is done at 19 s, with the same figures in a hurry, and at 145 s when throttled" {
  set_time_limit(480s)
  viewer = open_pair()
  wait(2s)
  expect viewer.figures() == ["0 s", "36 copies", "rarest: 1"]
  expect viewer.results() == no_results
  viewer.play(10800ms)
  expect viewer.figures() == ["10 s", "55 copies", "rarest: 1"]
  wait(70s)
  expect viewer.figures() == ["19 s", "72 copies", "rarest: 2"]
  expect viewer.results() == both_at(19)
  expect viewer.counts_on(".this-try polyline.copies") == pair_copies()
  expect viewer.counts_on(".this-try polyline.rarest") == List.filled(19, 1) + [2]
  expect viewer.tab.texts(css("#chart span")) == ["0", "4", "32", "256", "0 s", "10 s", "20 s"]

  viewer.tab.click("Start over")
  viewer.tab.click("Hurry")
  viewer.play(2700ms)
  expect viewer.figures() == ["10 s", "55 copies", "rarest: 1"]
  wait(3s)
  expect viewer.figures() == ["19 s", "72 copies", "rarest: 2"]
  expect viewer.results() == both_at(19)
  expect viewer.counts_on(".this-try polyline.copies") == pair_copies()

  viewer.tap("Throttle", link_place)
  viewer.tab.click("Start over")
  viewer.play(2700ms)
  expect viewer.figures() == ["10 s", "38 copies", "rarest: 1"]
  wait(40s)
  expect viewer.results() == both_at(145)
  expect viewer.counts_on(".last-try polyline.copies") == pair_copies()
  expect viewer.last_results() == ["last try: 19 s", "last try: 19 s"]
}

test "with no source, Start over leaves all extinct until a Drop, and New islands forgets it all" {
  set_time_limit(480s)
  viewer = open_pair()
  viewer.play(20s)
  viewer.tab.click("Remove the source")
  expect viewer.tab.is_visible("The source has gone, and the picture lives on.")
  viewer.tab.click("Start over")
  viewer.play(3s)
  expect viewer.tab.is_visible("36 tiles are extinct. No peer or link has a copy.")
  expect viewer.figures() == ["0 s", "0 copies", "rarest: 0"]

  viewer.tap("Drop", other_place)
  expect viewer.tab.count(css("[data-standing=extinct]")) == 0
  expect viewer.figures() == ["0 s", "36 copies", "rarest: 1"]
  expect viewer.last_results() == ["last try: 19 s", "last try: 19 s"]
  expect viewer.tab.count(css(".change, .last-try")) == 2
  viewer.tab.click("New islands")
  expect viewer.last_results() == [] and viewer.tab.count(css(".change, .last-try")) == 0
}

test "the first screen opens at 6 s, and a pause brings the figures level with the panel" {
  set_time_limit(480s)
  viewer = Viewer()
  expect viewer.figures()[0] == "6 s"
  wait(500ms)
  moment = viewer.figures()
  viewer.tab.click("Pause")
  wait(300ms)
  copies = viewer.copies().sum(count => count.to_int() else panic("it's a number"))
  expect viewer.figures() == ["6 s", "{copies} copies", "rarest: 1"]
  expect viewer.figures() != moment
}
