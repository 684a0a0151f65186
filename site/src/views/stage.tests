import test_tabs { css }
import ../viewer { Viewer }

with test_tabs

// ## The keyboard's cursor

fn Viewer.sees_cursor(self) -> Bool {
  @tab.is_visible(css(".cursor")) and @tab.is_visible(css("#keys"))
}

test "after a click or a finger's tap, Enter or Space first brings up the cursor, and then taps" {
  set_time_limit(1920s)
  (key, is_finger) = each(("space", false), ("enter", false), ("space", true))
  viewer = Viewer(width: 1280, height: 800)
  tab = viewer.tab
  for control in ["Start over", "Remove"] { tab.click(control) }
  if is_finger {
    tab.finger_down(css("#stage"), 87.0, 41.0)
    tab.finger_up()
  } else {
    viewer.click_at(383, 41)
  }

  expect tab.is_visible("1 of 266 peers complete") and not viewer.sees_cursor()
  tab.press(key)
  expect tab.is_visible("1 of 266 peers complete") and viewer.sees_cursor()
  expect tab.count(css("[data-standing=extinct]")) == 0
  tab.press(key)
  expect tab.is_visible("0 of 265 peers complete")
  expect tab.is_visible("36 tiles are extinct. No peer or link has a copy.")
}

test "tabbing to the stage shows the cursor in the past too" {
  set_time_limit(1920s)
  viewer = Viewer(width: 1280, height: 800)
  tab = viewer.tab
  tab.click("Remove")
  viewer.go_to(3)
  expect viewer.figures()[1] == "47 copies"
  for _ in 0..11 { tab.press("shift+tab") }
  expect tab.is_focused(css("#stage"))
  expect viewer.sees_cursor() and tab.is_visible("Looking back at 3 s.")

  tab.press("enter")
  expect tab.is_visible("31 tiles are extinct. No peer or link has a copy.")
  expect not tab.is_visible("Looking back at 3 s.") and tab.count(css(".last-try")) == 1
}
