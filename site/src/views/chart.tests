// The clock, the chart, and going back.
// viewer.tests has the helpers, and says why the time limits are so long.
import shading { Vec2, vec2 }
import test_tabs { css, wait }
import ../draw/mosaics { slot_of }
import ../viewer { Viewer, is_dark, is_red, open_first_sea, open_pair }

with test_tabs

const no_results: List<Text> = ["Source free: not yet", "All complete: not yet"]

fn both_at(second: Int) -> List<Text> {
  ["Source free at {second} s", "All complete at {second} s"]
}

// Reads the count at each second off one of the chart's lines, by the label at the top of the
// scale.
fn Viewer.counts_on(self, line: Str) -> List<Int> {
  top = @tab.texts(css(".copies-label"))[3].replace(",", "").to_float() else panic("it's a number")
  points = @tab.attribute(css(line), "points") else panic("a line has points")
  points.words().list().map(point => {
    height = 1 - (point.cut(',').1?.to_float() else panic("a point has a y")) / 100
    if height == 0 {
      0
    } else {
      ((top * 2).pow(height) / 2).round().to_int_clamped(0, 99_999)
    }
  })
}

// The pair's source sends two tiles a second, and each is a copy from the tick after.
fn pair_copies() -> List<Int> {
  List.filled_by(20, second => 36 + (second * 2 - 1).clamp(0, 36))
}

test "the pair is done at 19 s, with the same figures in a hurry, and at 145 s when throttled" {
  set_time_limit(1920s)
  viewer = open_pair()
  wait(2s)
  expect viewer.figures() == ["0 s", "36 copies", "rarest: 1"]
  expect viewer.results() == no_results
  viewer.play(10800ms)
  expect viewer.figures() == ["10 s", "55 copies", "rarest: 1"]
  wait(70s)
  expect viewer.figures() == ["19 s", "72 copies", "rarest: 2"]
  expect viewer.results() == both_at(19)
  expect viewer.counts_on(".this-try polyline.copies") == pair_copies()
  expect viewer.counts_on(".this-try polyline.rarest") == List.filled(19, 1) + [2]
  expect viewer.tab.texts(css("#chart span")) == ["0", "4", "32", "256", "0 s", "10 s", "20 s"]

  viewer.tab.click("Start over")
  viewer.tab.click("Hurry")
  viewer.play(2700ms)
  expect viewer.figures() == ["10 s", "55 copies", "rarest: 1"]
  wait(3s)
  expect viewer.figures() == ["19 s", "72 copies", "rarest: 2"]
  expect viewer.results() == both_at(19)
  expect viewer.counts_on(".this-try polyline.copies") == pair_copies()

  viewer.throttle_link_to(viewer.other_place())
  viewer.tab.click("Start over")
  viewer.play(2700ms)
  expect viewer.figures() == ["10 s", "38 copies", "rarest: 1"]
  wait(40s)
  expect viewer.results() == both_at(145)
  expect viewer.counts_on(".last-try polyline.copies") == pair_copies()
  expect viewer.last_results() == ["last try: 19 s", "last try: 19 s"]
}

test "with no source, Start over leaves all extinct until a Drop, and New islands forgets it all" {
  set_time_limit(1920s)
  viewer = open_pair()
  viewer.play(20s)
  viewer.tab.click("Remove the source")
  expect viewer.tab.is_visible("The source has gone, and the picture lives on.")
  viewer.tab.click("Start over")
  viewer.play(3s)
  expect viewer.tab.is_visible("36 tiles are extinct. No peer or link has a copy.")
  expect viewer.figures() == ["0 s", "0 copies", "rarest: 0"]

  viewer.tap("Drop", viewer.other_place())
  expect viewer.tab.count(css("[data-standing=extinct]")) == 0
  expect viewer.figures() == ["0 s", "36 copies", "rarest: 1"]
  expect viewer.last_results() == ["last try: 19 s", "last try: 19 s"]
  expect viewer.tab.count(css(".change, .last-try")) == 2
  viewer.tab.click("New islands")
  expect viewer.last_results() == [] and viewer.tab.count(css(".change, .last-try")) == 0
}

test "the first screen opens at 6 s, and a pause brings the figures level with the panel" {
  set_time_limit(1920s)
  viewer = Viewer()
  expect viewer.figures()[0] == "6 s"
  wait(500ms)
  moment = viewer.figures()
  viewer.tab.click("Pause")
  wait(300ms)
  copies = viewer.copies().sum(count => count.to_int() else panic("it's a number"))
  expect viewer.figures() == ["6 s", "{copies} copies", "rarest: 1"]
  expect viewer.figures() != moment
}

// ## Going back

fn Viewer.crosses_on(self, place: Vec2) -> List<Bool> {
  @tab.set_frame_rate(10)
  @look()
  List.filled_by(36, tile => is_red(@color_at(place + slot_of(tile))))
}

test "removing the source in the past begins a new try, and so does unpausing before that" {
  set_time_limit(1920s)
  viewer = open_pair()
  tab = viewer.tab
  viewer.play(20s)
  viewer.go_to(10)
  expect tab.is_visible("Looking back at 10 s.")
  tab.click("Remove the source")
  expect not tab.is_visible("Looking back at 10 s.")
  expect tab.is_visible("17 tiles are extinct. No peer or link has a copy.")
  expect viewer.figures() == ["10 s", "19 copies", "rarest: 0"] and viewer.results() == no_results
  expect viewer.last_results() == ["last try: 19 s", "last try: 19 s"]
  expect tab.attribute(css(".change"), "style") == "left: 50%;"
  extinct = viewer.copies().map(count => count == "0")

  viewer.play(3s)
  expect viewer.figures()[0] == "11 s"
  tab.press_in(css("#chart"), "left")
  expect viewer.figures() == ["10 s", "55 copies", "rarest: 1"]
  expect tab.is_enabled("Remove the source")
    and not viewer.crosses_on(viewer.other_place()).has(true)
  tab.press("right")
  expect viewer.crosses_on(viewer.other_place()) == extinct

  tab.press("left")
  viewer.play(10s)
  expect viewer.results() == both_at(19) and tab.count(css(".change")) == 0
  expect viewer.last_results() == ["last try: not yet", "last try: not yet"]
}

test "looking back loses nothing, and playing on from there repeats what happened" {
  set_time_limit(1920s)
  var viewer = Viewer()
  (tab, size) = (viewer.tab, viewer.twin.places.size)
  tab.click("Hurry")
  wait(14s)
  results = viewer.results()
  expect tab.count(css(".result.met")) == 2
  viewer.go_to(20)
  counts = viewer.copies()
  viewer.go_to(0)
  expect viewer.copies() == List.filled(36, "1") and tab.is_visible("1 of {size} peers complete")

  viewer.go_to(3)
  viewer.tap("Look", viewer.twin.places[viewer.source()])
  viewer.tap("Drop", viewer.twin.places[viewer.source()])
  viewer.tap("Cut", vec2(-0.3, -0.3))
  viewer.zoom_in()
  tab.press_in(css("#chart"), "end")
  expect tab.is_visible("{size} of {size} peers complete") and viewer.last_results() == []
  expect tab.attribute("Cut", "aria-pressed") == "true"
  viewer.look()
  expect viewer.shows_picture_at(viewer.twin.places[viewer.source()])

  // This time there's no hurry, and the frames come at another rate.
  viewer.go_to(3)
  tab.click("Hurry")
  tab.set_frame_rate(4)
  viewer.play(55s)
  expect viewer.results() == results
  viewer.go_to(20)
  expect viewer.copies() == counts
}

test "a newcomer, its link and its mark are gone before it came, and the first two come back" {
  set_time_limit(1920s)
  viewer = Viewer()
  (tab, size, shore) = (viewer.tab, viewer.twin.places.size, viewer.twin.places[0])
  place = vec2(0, 0)
  wait(6s)
  viewer.drag("Link", shore, place)
  viewer.tap("Look", place)
  wait(3s)
  expect viewer.is_marked(place)

  viewer.go_to(8)
  expect tab.is_visible("1 of {size} peers complete") and not viewer.is_marked(place)
  expect is_dark(viewer.color_at(shore.mix(place, 0.5)))
  viewer.go_to(14)
  expect tab.is_visible("1 of {size + 1} peers complete") and not viewer.is_marked(place)
  expect viewer.color_at(shore.mix(place, 0.5)).g > 95
}

test "a mouse or a finger drags through the moments, and drops a link that's half drawn" {
  set_time_limit(1920s)
  viewer = Viewer()
  (tab, chart, size) = (viewer.tab, css("#chart"), viewer.twin.places.size)
  wait(4s)
  per_second = tab.bounding_box(chart).width / 20
  tab.point_at(chart, per_second * 2, 20.0)
  expect viewer.figures()[0] == "10 s"
  tab.pointer_down()
  expect viewer.figures()[0] == "2 s" and tab.attribute("Pause", "aria-pressed") == "true"
  for (seconds, time) in [(7.4, "7 s"), (-3.0, "0 s"), (15.0, "10 s"), (4.6, "5 s")] {
    tab.point_at(chart, per_second * seconds, -60.0)
    expect viewer.figures()[0] == time
    expect tab.count(css(".looking-back")) == if time == "10 s" { 0 } else { 1 }
  }

  tab.pointer_up()
  tab.point_at(chart, per_second * 8, 20.0)
  expect viewer.figures()[0] == "5 s"

  tab.click("Link")
  viewer.finger_down(viewer.pixel_of(viewer.twin.places[0]))
  tab.finger_down(chart, per_second * 3, 20.0, finger: 2)
  tab.finger_move(chart, per_second * 9, 20.0, finger: 2)
  viewer.finger_move(viewer.pixel_of(vec2(0, 0)))
  tab.finger_up()
  tab.finger_up(finger: 2)
  expect tab.is_visible("Looking back at 9 s.") and tab.is_visible("1 of {size} peers complete")
}

test "Up and Down step a second, and a key with Ctrl, Alt or Meta is left to the browser" {
  set_time_limit(1920s)
  viewer = open_first_sea()
  viewer.tab.press_in(css("#chart"), "home")
  for key in ["up", "up", "up", "up", "down"] { viewer.tab.press(key) }
  expect viewer.figures()[..2] == ["3 s", "47 copies"]
  for key in ["ctrl+right", "alt+up", "meta+end"] {
    viewer.tab.press(key)
    expect viewer.figures()[..2] == ["3 s", "47 copies"]
  }
}

test "a try of 400 s is drawn from 0, and shows that it can be reached from 100" {
  set_time_limit(1920s)
  viewer = open_pair()
  tab = viewer.tab
  viewer.throttle_link_to(viewer.other_place())
  tab.click("Hurry")
  viewer.play(34s)
  for place in [viewer.twin.places[12], viewer.twin.places[200]] {
    viewer.drag("Link", viewer.source_place(), place)
    viewer.throttle_link_to(place)
    wait(33s)
  }

  expect viewer.figures()[0] == "400 s"
  expect viewer.counts_on(".this-try polyline.copies").size == 401
  expect tab.is_visible("Out of reach before 100 s")
  tab.press_in(css("#chart"), "home")
  tab.press("left")
  expect viewer.figures() == ["100 s", "60 copies", "rarest: 1"]
}

// ## Whole tries on the first sea

// None of these tries lasts a minute, so this runs one to its end.
fn Viewer.finish_try(self) {
  @tab.set_frame_rate(4)
  if @tab.attribute("Pause", "aria-pressed") == "true" { @tab.click("Pause") }
  if @tab.attribute("Hurry", "aria-pressed") == "false" { @tab.click("Hurry") }
  wait(15s)
}

fn Viewer.remove_source_at(self, second: Int) {
  @go_to(second)
  @tab.click("Remove the source")
  @finish_try()
}

// README.md leads with this.
test "a source that leaves at 3 s takes 31 tiles with it, and one that stays until 31 s takes none" {
  set_time_limit(1920s)
  viewer = open_first_sea()
  tab = viewer.tab
  viewer.remove_source_at(3)
  expect tab.is_visible("31 tiles are extinct. No peer or link has a copy.")
  expect viewer.figures() == ["25 s", "1,330 copies", "rarest: 0"]
  expect tab.is_visible("0 of 266 peers complete")

  viewer.go_to(3)
  viewer.finish_try()
  expect viewer.results() == ["Source free at 31 s", "All complete at 53 s"]
  viewer.remove_source_at(31)
  viewer.expect_picture_outlived_source()
}

fn Viewer.expect_picture_outlived_source(self) {
  expect @tab.is_visible("The source has gone, and the picture lives on.")
  expect @figures()[..2] == ["54 s", "9,576 copies"]
  expect @tab.is_visible("266 of 266 peers complete")
  expect (@results()[1], @last_results()[1]) == ("All complete at 54 s", "last try: 53 s")
}

test "removing the source as soon as it's free costs the first try one second" {
  set_time_limit(1920s)
  viewer = open_first_sea()
  viewer.finish_try()
  expect viewer.results() == ["Source free at 31 s", "All complete at 53 s"]
  viewer.remove_source_at(31)
  viewer.expect_picture_outlived_source()
}

test "Start over keeps the results to compare with, and a second Start over replaces them" {
  set_time_limit(1920s)
  viewer = open_first_sea()
  viewer.finish_try()
  viewer.tab.click("Start over")
  expect viewer.last_results() == ["last try: 31 s", "last try: 53 s"]
  viewer.tab.click("Start over")
  expect viewer.last_results() == ["last try: not yet", "last try: not yet"]
}
