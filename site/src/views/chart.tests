import shading { Vec2, vec2 }
import test_tabs { BrowserTab, becomes_true, css, wait }
import ../draw/mosaics { slot_of }
import ../hand { Tool }
import ../viewer { Viewer, is_dark, is_red, open_page, open_pair }

with test_tabs

const no_results: List<Text> = ["Source free: not yet", "All complete: not yet"]

fn both_at(second: Int) -> List<Text> {
  ["Source free at {second} s", "All complete at {second} s"]
}

// Reads the count at each second off one of the chart's lines, by the label at the top of the
// scale.
fn Viewer.counts_on(self, line: Str) -> List<Int> {
  top = @tab.texts(css(".copies-label"))[3].replace(",", "").to_float() else panic("it's a number")
  points = @tab.attribute(css(line), "points") else panic("a line has points")
  points.words().list().map(point => {
    height = 1 - (point.cut(',').1?.to_float() else panic("a point has a y")) / 100
    if height == 0 {
      0
    } else {
      ((top * 2).pow(height) / 2).round().to_int_clamped(0, 99_999)
    }
  })
}

// The pair's source sends two tiles a second, and each is a copy from the tick after.
fn pair_copies() -> List<Int> {
  List.filled_by(20, second => 36 + (second * 2 - 1).clamp(0, 36))
}

test "the pair is done at 19 s, with the same figures in a hurry, and at 145 s when throttled" {
  set_time_limit(1920s)
  viewer = open_pair()
  wait(2s)
  expect viewer.figures() == ["0 s", "36 copies", "rarest: 1"]
  expect viewer.results() == no_results
  viewer.play(10800ms)
  expect viewer.figures() == ["10 s", "55 copies", "rarest: 1"]
  wait(70s)
  expect viewer.figures() == ["19 s", "72 copies", "rarest: 2"]
  expect viewer.results() == both_at(19)
  expect viewer.counts_on(".this-try polyline.copies") == pair_copies()
  expect viewer.counts_on(".this-try polyline.rarest") == List.filled(19, 1) + [2]
  expect viewer.tab.texts(css("#chart span")) == ["0", "4", "32", "256", "0 s", "10 s", "20 s"]

  viewer.tab.click("Start over")
  viewer.tab.click("Hurry")
  viewer.play(2700ms)
  expect viewer.figures() == ["10 s", "55 copies", "rarest: 1"]
  wait(3s)
  expect viewer.figures() == ["19 s", "72 copies", "rarest: 2"]
  expect viewer.results() == both_at(19)
  expect viewer.counts_on(".this-try polyline.copies") == pair_copies()

  viewer.throttle_link_to(viewer.other_place())
  viewer.tab.click("Start over")
  viewer.play(2700ms)
  expect viewer.figures() == ["10 s", "38 copies", "rarest: 1"]
  wait(40s)
  expect viewer.results() == both_at(145)
  expect viewer.counts_on(".last-try polyline.copies") == pair_copies()
  expect viewer.last_results() == ["last try: 19 s", "last try: 19 s"]
}

test "with no source, Start over leaves all extinct until a Drop, and New islands forgets it all" {
  set_time_limit(1920s)
  viewer = open_pair()
  viewer.play(20s)
  viewer.tab.click("Remove the source")
  expect viewer.tab.is_visible("The source has gone, and the picture lives on.")
  viewer.tab.click("Start over")
  viewer.play(3s)
  expect viewer.tab.is_visible("36 tiles are extinct. No peer or link has a copy.")
  expect viewer.figures() == ["0 s", "0 copies", "rarest: 0"]

  viewer.tap("Drop", viewer.other_place())
  expect viewer.tab.count(css("[data-standing=extinct]")) == 0
  expect viewer.figures() == ["0 s", "36 copies", "rarest: 1"]
  expect viewer.last_results() == ["last try: 19 s", "last try: 19 s"]
  expect viewer.tab.count(css(".change, .last-try")) == 2
  viewer.tab.click("New islands")
  expect viewer.last_results() == [] and viewer.tab.count(css(".change, .last-try")) == 0
}

test "the first screen opens at 6 s, and a pause brings the figures level with the panel" {
  set_time_limit(1920s)
  viewer = Viewer()
  expect viewer.figures()[0] == "6 s"
  wait(500ms)
  moment = viewer.figures()
  viewer.tab.click("Pause")
  wait(300ms)
  copies = viewer.copies().sum(count => count.to_int() else panic("it's a number"))
  expect viewer.figures() == ["6 s", "{copies} copies", "rarest: 1"]
  expect viewer.figures() != moment
}

// ## Going back

fn Viewer.crosses_on(self, place: Vec2) -> List<Bool> {
  @tab.set_frame_rate(10)
  @look()
  List.filled_by(36, tile => is_red(@color_at(place + slot_of(tile))))
}

test "removing the source in the past begins a new try, and so does unpausing before that" {
  set_time_limit(1920s)
  viewer = open_pair()
  tab = viewer.tab
  viewer.play(20s)
  viewer.go_to(10)
  expect tab.is_visible("Looking back at 10 s.")
  tab.click("Remove the source")
  expect not tab.is_visible("Looking back at 10 s.")
  expect tab.is_visible("17 tiles are extinct. No peer or link has a copy.")
  expect viewer.figures() == ["10 s", "19 copies", "rarest: 0"] and viewer.results() == no_results
  expect viewer.last_results() == ["last try: 19 s", "last try: 19 s"]
  expect tab.attribute(css(".change"), "style") == "left: 50%;"
  extinct = viewer.copies().map(count => count == "0")

  viewer.play(3s)
  expect viewer.figures()[0] == "11 s"
  tab.press_in(css("#chart"), "left")
  expect viewer.figures() == ["10 s", "55 copies", "rarest: 1"]
  expect tab.is_enabled("Remove the source")
    and not viewer.crosses_on(viewer.other_place()).has(true)
  tab.press("right")
  expect viewer.crosses_on(viewer.other_place()) == extinct

  tab.press("left")
  viewer.play(10s)
  expect viewer.results() == both_at(19) and tab.count(css(".change")) == 0
  expect viewer.last_results() == ["last try: not yet", "last try: not yet"]
}

test "looking back loses nothing, and playing on from there repeats what happened" {
  set_time_limit(1920s)
  var viewer = Viewer()
  (tab, size) = (viewer.tab, viewer.twin.places.size)
  tab.click("Hurry")
  wait(14s)
  results = viewer.results()
  expect tab.count(css(".result.met")) == 2
  viewer.go_to(20)
  counts = viewer.copies()
  viewer.go_to(0)
  expect viewer.copies() == List.filled(36, "1") and tab.is_visible("1 of {size} peers complete")

  viewer.go_to(3)
  viewer.tap("Look", viewer.twin.places[viewer.source()])
  viewer.tap("Drop", viewer.twin.places[viewer.source()])
  viewer.tap("Cut", vec2(-0.3, -0.3))
  viewer.zoom_in()
  tab.press_in(css("#chart"), "end")
  expect tab.is_visible("{size} of {size} peers complete") and viewer.last_results() == []
  expect tab.attribute("Cut", "aria-pressed") == "true"
  viewer.look()
  expect viewer.shows_picture_at(viewer.twin.places[viewer.source()])

  // This time there's no hurry, and the frames come at another rate.
  viewer.go_to(3)
  tab.click("Hurry")
  tab.set_frame_rate(4)
  viewer.play(55s)
  expect viewer.results() == results
  viewer.go_to(20)
  expect viewer.copies() == counts
}

test "a newcomer, its link and its mark are gone before it came, and the first two come back" {
  set_time_limit(1920s)
  viewer = Viewer()
  (tab, size, shore) = (viewer.tab, viewer.twin.places.size, viewer.twin.places[0])
  place = vec2(0, 0)
  wait(6s)
  viewer.drag("Link", shore, place)
  viewer.tap("Look", place)
  wait(3s)
  expect viewer.is_marked(place)

  viewer.go_to(8)
  expect tab.is_visible("1 of {size} peers complete") and not viewer.is_marked(place)
  expect is_dark(viewer.color_at(shore.mix(place, 0.5)))
  viewer.go_to(14)
  expect tab.is_visible("1 of {size + 1} peers complete") and not viewer.is_marked(place)
  expect viewer.color_at(shore.mix(place, 0.5)).g > 95
}

test "a mouse or a finger drags through the moments, and drops a link that's half drawn" {
  set_time_limit(1920s)
  viewer = Viewer()
  (tab, chart, size) = (viewer.tab, css("#chart"), viewer.twin.places.size)
  wait(4s)
  per_second = tab.bounding_box(chart).width / 20
  tab.point_at(chart, per_second * 2, 20.0)
  expect viewer.figures()[0] == "10 s"
  tab.pointer_down()
  expect viewer.figures()[0] == "2 s" and tab.attribute("Pause", "aria-pressed") == "true"
  for (seconds, time) in [(7.4, "7 s"), (-3.0, "0 s"), (15.0, "10 s"), (4.6, "5 s")] {
    tab.point_at(chart, per_second * seconds, -60.0)
    expect viewer.figures()[0] == time
    expect tab.count(css(".looking-back")) == if time == "10 s" { 0 } else { 1 }
  }

  tab.pointer_up()
  tab.point_at(chart, per_second * 8, 20.0)
  expect viewer.figures()[0] == "5 s"

  tab.click("Link")
  viewer.finger_down(viewer.pixel_of(viewer.twin.places[0]))
  tab.finger_down(chart, per_second * 3, 20.0, finger: 2)
  tab.finger_move(chart, per_second * 9, 20.0, finger: 2)
  viewer.finger_move(viewer.pixel_of(vec2(0, 0)))
  tab.finger_up()
  tab.finger_up(finger: 2)
  expect tab.is_visible("Looking back at 9 s.") and tab.is_visible("1 of {size} peers complete")
}

test "a try of 400 s is drawn from 0, and shows that it can be reached from 100" {
  set_time_limit(1920s)
  viewer = open_pair()
  tab = viewer.tab
  viewer.throttle_link_to(viewer.other_place())
  tab.click("Hurry")
  viewer.play(34s)
  for place in [viewer.twin.places[12], viewer.twin.places[200]] {
    viewer.drag("Link", viewer.source_place(), place)
    viewer.throttle_link_to(place)
    wait(33s)
  }

  expect viewer.figures()[0] == "400 s"
  expect viewer.counts_on(".this-try polyline.copies").size == 401
  expect tab.is_visible("Out of reach before 100 s")
  tab.press_in(css("#chart"), "home")
  tab.press("left")
  expect viewer.figures() == ["100 s", "60 copies", "rarest: 1"]
}

// ## The layout

const longest_verdict = "Every tile has been passed on. The source is free to leave."

// Returns the part's area, if all of these are inside it.
fn area_of(tab: BrowserTab, part: Str, contents: Str) -> F64 {
  outer = tab.bounding_box(css(part))
  for box in tab.bounding_boxes(css("{part} :is({contents})")) {
    expect outer.x <= box.x and box.x + box.width <= outer.x + outer.width
    expect outer.y <= box.y and box.y + box.height <= outer.y + outer.height
  }

  outer.width * outer.height
}

test "in any window, no part is covered or cut off, and the sea is the largest" {
  set_time_limit(1920s)
  tab = open_page(320, 568, is_phone: true)
  stage = tab.bounding_box(css("#stage"))

  // Two tries and the longest verdict take the most room.
  for control in ["Start over", "Hurry", "Pause"] { tab.click(control) }
  wait(12s)
  tab.press_in(css("#chart"), "left")
  expect tab.is_visible(longest_verdict)
  expect tab.bounding_box(css("#stage")) == stage

  upright = [
    (320, 480), (320, 568), (390, 844), (521, 701), (600, 610), (601, 961), (621, 961), (821, 900),
  ]
  sides = [320, 400, 479, 480, 701]
  grid = sides.flat_map(width => sides.map(height => (width, height)))
  for (width, height) in upright + upright.map(size => (size.1, size.0)) + grid {
    tab.resize(width, height)
    parts = tab.bounding_boxes(css("#stage, aside, footer, .timeline"))
    for k, part in parts { expect not parts[..k].any(other => other.overlaps(part)) }
    page = area_of(tab, "main", "#stage, aside, footer, .timeline")
    expect not tab.overflows_horizontally(css("html, aside, .verdict, footer, .timeline"))
    if width >= 480 or height >= 480 { expect page == F64(width * height) }

    box = tab.bounding_box(css("#stage"))
    sea = box.width * box.height
    expect sea > area_of(tab, "aside", "button, .verdict, .portrait, figcaption, progress")
    expect sea > area_of(tab, "footer", "button, .hint")
    expect sea > area_of(tab, ".timeline", "span, #chart")
    expect tab.bounding_box(css("#chart")).height >= 36
  }
}

test "in a small window, a tap in the middle of each button does its job, and the verdict is whole" {
  set_time_limit(1920s)
  tab = open_page(320, 320, is_phone: true)
  for (width, height) in [(360, 340), (320, 320), (384, 380), (412, 400), (360, 420)] {
    tab.resize(width, height)
    for tool in Tool.all.reversed() {
      tab.tap(tool.label)
      expect tab.attribute(tool.label, "aria-pressed") == "true"
    }

    tab.tap("Hurry")
    expect becomes_true(20s, () => tab.is_visible(longest_verdict))
    for control in ["Pause", "Hurry"] { tab.tap(control) }
    expect tab.attribute("Pause", "aria-pressed") == "true" and tab.is_visible(longest_verdict)
    expect tab.attribute("Hurry", "aria-pressed") == "false"
    stage = tab.bounding_box(css("#stage"))
    for part in ["aside", "footer", ".timeline"] {
      expect stage.width * stage.height > area_of(tab, part, ".verdict, button, #chart")
    }

    tab.tap("Start over")
    expect tab.texts(css("#clock")) == ["0 s"]
    tab.tap("Remove the source")
    expect tab.is_visible("36 tiles are extinct. No peer or link has a copy.")
    tab.tap("New islands")
    expect tab.is_enabled("Remove the source")
    tab.tap("Pause")
  }
}

// Slides a finger from the tools to this height in the window, and returns where the page's top
// then is. It does so several times, since a busy browser scrolls a little less than the finger
// moves.
fn slide_to(tab: BrowserTab, y: F64) -> F64 {
  for _ in 0..4 {
    tab.finger_down(css(".segmented"), 100.0, 10.0)
    tab.finger_move(css(".segmented"), 100.0, y - tab.bounding_box(css(".segmented")).y)
    tab.finger_up()
  }

  tab.bounding_box(css("main")).y
}

test "a finger scrolls a small window to its end and back, and no other window" {
  set_time_limit(1920s)
  tab = open_page(320, 320, is_phone: true)
  expect slide_to(tab, 1.0) == 320 - tab.bounding_box(css("main")).height < 0
  expect slide_to(tab, 319.0) == 0
  for (width, height) in [(320, 480), (480, 320)] {
    tab.resize(width, height)
    expect slide_to(tab, 1.0) == 0
  }
}
