// How style.css lays the page out, in windows of every shape.
// viewer.tests has the helpers, and says why the time limits are so long.
import test_tabs { BrowserTab, becomes_true, css, wait }
import ./hand { Tool }
import ./viewer { cell_at, open_page }

with test_tabs

const longest_verdict = "Every tile has been passed on. The source is free to leave."

// These are too small either way up, so they scroll.
const small_windows: List<(Int, Int)> = [(360, 340), (320, 320), (384, 380), (412, 400), (360, 420)]

// style.css says what these are.
type Layout = wide | compact | sideways | upright | scrolling

// These windows are on either side of each limit.
const borderline: List<(Int, Int, Layout)> = [
  (961, 621, :wide), (960, 621, :compact), (961, 620, :compact),
  (701, 521, :compact), (700, 521, :sideways), (701, 520, :sideways),
  (821, 900, :compact), (820, 900, :upright), (820, 820, :upright), (820, 819, :compact),
  (600, 600, :upright), (600, 599, :sideways),
  (480, 479, :sideways), (479, 480, :upright), (479, 479, :scrolling),
]

// Screens that people have, and windows that are a tight fit, each both ways up. A grid then covers
// the shapes that are nearly square.
fn windows() -> Set<(Int, Int)> {
  screens = [(320, 480), (320, 568), (360, 640), (390, 844), (540, 720), (720, 1280), (820, 1180)]
  tight = [(521, 701), (590, 600), (600, 610), (600, 900), (601, 961), (621, 961), (821, 900)]
  turned = (screens[..] + tight).map(((width, height)) => (height, width))
  sides = [320, 400, 479, 480, 701]
  grid = sides.flat_map(width => sides.map(height => (width, height)))
  Set.of(
    screens[..] + tight + turned + grid + small_windows + borderline.map(case => (case.0, case.1))
  )
}

fn scrolls(width: Int, height: Int) -> Bool { width < 480 and height < 480 }

fn expect_in_window(tab: BrowserTab, selector: Str, width: Int, height: Int) {
  for box in tab.bounding_boxes(css(selector)) {
    expect 0 <= box.x and box.x + box.width <= F64(width)
    expect 0 <= box.y and box.y + box.height <= F64(height)
  }
}

// Returns the part's area, if all of these are inside it.
fn area_of(tab: BrowserTab, part: Str, contents: Str) -> F64 {
  outer = tab.bounding_box(css(part))
  for box in tab.bounding_boxes(css("{part} :is({contents})")) {
    expect outer.x <= box.x and box.x + box.width <= outer.x + outer.width
    expect outer.y <= box.y and box.y + box.height <= outer.y + outer.height
  }

  outer.width * outer.height
}

// Tells the layout by where its parts are.
fn layout_of(tab: BrowserTab, height: Int) -> Layout {
  (panel, stage) = (tab.bounding_box(css("aside")), tab.bounding_box(css("#stage")))
  if tab.bounding_box(css("main")).height > F64(height) { return :scrolling }
  if stage.y > panel.y { return :upright }
  if tab.bounding_box(css(".timeline")).x < stage.x { return :sideways }
  if tab.is_visible(css("hgroup p")) { :wide } else { :compact }
}

test "each window gets the layout that style.css names for it" {
  tab = open_page(1280, 800, has_gpu: false)
  for (width, height, layout) in borderline {
    tab.resize(width, height)
    expect layout_of(tab, height) == layout
  }
}

test "in any window, no part is covered or cut off, and the sea is the largest" {
  set_time_limit(1920s)
  tab = open_page(320, 568, is_phone: true)
  stage = tab.bounding_box(css("#stage"))

  // Two tries and the longest verdict take the most room.
  for control in ["Start over", "Hurry", "Pause"] { tab.click(control) }
  wait(12s)
  tab.press_in(css("#chart"), "left")
  expect tab.is_visible(longest_verdict)
  expect tab.bounding_box(css("#stage")) == stage

  for (width, height) in windows() {
    tab.resize(width, height)
    parts = tab.bounding_boxes(css("#stage, aside, footer, .timeline"))
    for k, part in parts { expect not parts[..k].any(other => other.overlaps(part)) }
    page = area_of(tab, "main", "#stage, aside, footer, .timeline")
    expect not tab.overflows_horizontally(css("html, aside, .verdict, footer, .timeline"))
    if not scrolls(width, height) { expect page == F64(width * height) }

    box = tab.bounding_box(css("#stage"))
    sea = box.width * box.height
    expect sea > area_of(tab, "aside", "button, .verdict, .portrait, figcaption, progress")
    expect sea > area_of(tab, "footer", "button, .hint")
    expect sea > area_of(tab, ".timeline", "span, #chart")
    expect tab.bounding_box(css("#chart")).height >= 36
  }
}

test "every control, hint and figure fits the window, and the stage keeps its size for each tool" {
  set_time_limit(1920s)
  tab = open_page(320, 568, is_phone: true)
  for (width, height) in windows() {
    if scrolls(width, height) { continue }
    tab.resize(width, height)
    stage = tab.bounding_box(css("#stage"))

    // On anything as long as a small phone, the sea has a third of the window.
    if max(width, height) >= 568 { expect stage.width * stage.height > F64(width * height) / 3 }
    for tool in Tool.all {
      tab.click(tool.label)
      expect_in_window(
        tab,
        "button, .hint, .portrait, figcaption, .timeline span, .verdict, #complete",
        width,
        height,
      )
      expect not tab.overflows_horizontally(css("footer, aside, .timeline"))
      expect tab.bounding_box(css("#stage")) == stage
    }
  }
}

test "in any window, the caption shows, and the star is in its cell and clear of the count" {
  set_time_limit(1920s)
  tab = open_page(320, 480, is_phone: true)
  tab.tap(cell_at(8))
  for (width, height) in windows() {
    tab.resize(width, height)
    expect tab.has_text(css("figcaption"), "Tap a tile to star it.")
    expect not tab.overflows_horizontally(css("figcaption"))
    (cell, star) = (tab.bounding_box(cell_at(8)), tab.bounding_box(css(".portrait svg")))
    expect cell.x <= star.x and star.x + star.width <= cell.x + cell.width and cell.y <= star.y
    expect star.height > 5

    // The count's box has two pixels of room above its digits.
    expect star.y + star.height <= tab.bounding_box(css("#copies-8")).y + 2.1
  }
}

test "every tool is on the screen of a phone that's on its side" {
  tab = open_page(667, 375, is_phone: true, has_gpu: false)
  expect_in_window(tab, "footer button", 667, 375)
}

// ## Small windows

test "in a small window, a tap in the middle of each button does its job, and the verdict is whole" {
  set_time_limit(1920s)
  tab = open_page(320, 320, is_phone: true)
  for (width, height) in small_windows {
    tab.resize(width, height)
    for tool in Tool.all.reversed() {
      tab.tap(tool.label)
      expect tab.attribute(tool.label, "aria-pressed") == "true"
    }

    tab.tap("Hurry")
    expect becomes_true(20s, () => tab.is_visible(longest_verdict))
    for control in ["Pause", "Hurry"] { tab.tap(control) }
    expect tab.attribute("Pause", "aria-pressed") == "true" and tab.is_visible(longest_verdict)
    expect tab.attribute("Hurry", "aria-pressed") == "false"
    stage = tab.bounding_box(css("#stage"))
    for part in ["aside", "footer", ".timeline"] {
      expect stage.width * stage.height > area_of(tab, part, ".verdict, button, #chart")
    }

    tab.tap("Start over")
    expect tab.texts(css("#clock")) == ["0 s"]
    tab.tap("Remove the source")
    expect tab.is_visible("36 tiles are extinct. No peer or link has a copy.")
    tab.tap("New islands")
    expect tab.is_enabled("Remove the source")
    tab.tap("Pause")
  }
}

// Slides a finger from the tools to this height in the window, and returns where the page's top
// then is. It does so several times, since a busy browser scrolls a little less than the finger
// moves.
fn slide_to(tab: BrowserTab, y: F64) -> F64 {
  for _ in 0..4 {
    tab.finger_down(css(".segmented"), 100.0, 10.0)
    tab.finger_move(css(".segmented"), 100.0, y - tab.bounding_box(css(".segmented")).y)
    tab.finger_up()
  }

  tab.bounding_box(css("main")).y
}

test "a finger scrolls a small window to its end and back, and no other window" {
  set_time_limit(1920s)
  tab = open_page(320, 320, is_phone: true)
  expect slide_to(tab, 1.0) == 320 - tab.bounding_box(css("main")).height < 0
  expect slide_to(tab, 319.0) == 0
  for (width, height) in [(320, 480), (480, 320)] {
    tab.resize(width, height)
    expect slide_to(tab, 1.0) == 0
  }
}
