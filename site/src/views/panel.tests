// Starring a tile in the panel's picture.
// viewer.tests has the helpers, and says why the time limits are so long.
import test_tabs { css }
import ../hand { Tool }
import ../viewer { Viewer, cell_at }

with test_tabs

test "a mouse or a finger sets, moves and takes off the star, whatever the tool" {
  set_time_limit(1920s)
  var viewer = Viewer()
  viewer.pause()
  (tab, counts) = (viewer.tab, viewer.copies())
  expect viewer.star() is none and tab.count(css(".change")) == 0
  expect tab.texts(css("figcaption")) == ["Copies of each tile. Tap a tile to star it."]
  for k, tool in Tool.all {
    tab.click(tool.label)
    if k % 2 == 0 { tab.click(cell_at(k * 7)) } else { tab.tap(cell_at(k * 7)) }
    expect viewer.star() == some(k * 7)
  }

  tab.tap(cell_at(35))
  expect viewer.star() is none
  expect viewer.copies() == counts and tab.count(css(".change")) == 1
}

test "the picture is one Tab stop, where the arrows move and Enter or Space stars" {
  set_time_limit(1920s)
  viewer = Viewer()
  tab = viewer.tab
  tab.press("tab")
  expect tab.is_focused(css(".portrait ol"))

  // The cursor stops at each edge, and moving it stars nothing.
  for key in ["up", "left", "right", "right", "down"] { tab.press(key) }
  expect tab.name_of(css(".portrait .current")) == "Row 2, column 3"
  expect viewer.star() is none and tab.count(css(".change")) == 0
  tab.press("enter")
  expect viewer.star() == some(8)
  for _ in 0..6 { tab.press("right") }
  tab.press("space")
  expect viewer.star() == some(11)
  for _ in 0..6 { tab.press("down") }
  tab.key_down("enter")
  tab.key_repeat("enter")
  tab.key_up("enter")
  expect viewer.star() == some(35)
  tab.press("space")
  expect viewer.star() is none

  // The keyboard goes on from the tile that was tapped.
  tab.click(cell_at(20))
  for key in ["left", "up", "enter", "tab"] { tab.press(key) }
  expect viewer.star() == some(13) and tab.is_focused("Remove the source")
}
