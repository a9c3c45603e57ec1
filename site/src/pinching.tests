// A pinch zooms the editor's sketch, and changes nothing on it, wherever the fingers land.
import test_tabs { BrowserTab, css, open_blank_tab, wait }
import ./rules/example
import ./rules/geometry { Point }
import ./visits { bluestem, saved_example, windows_of }

with test_tabs

// A spot on the sketch, in yards.
type Spot = (F64, F64)

const olson_home: Spot = (2110.0, 2150.0)

// On this phone, a pixel is about 15 yards.
const yards_per_pixel = 15.0

fn open_phone() -> BrowserTab {
  tab = open_blank_tab()
  tab.add_touch_screen()
  tab.resize(390, 800)
  tab.visit("/")
  tab.click("Fields and plans")
  tab
}

// A finger's place is given on the frame, which stays put as the sketch zooms.
fn in_frame(tab: BrowserTab, spot: Spot) -> (F64, F64) {
  scale = tab.bounding_box(css(".zoomable-frame")).width / 5280.0
  (spot.0 * scale, spot.1 * scale)
}

fn touch(tab: BrowserTab, finger: Int, spot: Spot) {
  (x, y) = in_frame(tab, spot)
  tab.finger_down(css(".zoomable-frame"), x, y, finger: finger)
}

fn slide(tab: BrowserTab, finger: Int, spot: Spot) {
  (x, y) = in_frame(tab, spot)
  tab.finger_move(css(".zoomable-frame"), x, y, finger: finger)
}

fn east_of(spot: Spot, pixels: F64) -> Spot { (spot.0 + pixels * yards_per_pixel, spot.1) }

fn scale_of(tab: BrowserTab) -> F64 {
  wait(1s)
  tab.bounding_box(css(".sketch")).width / tab.bounding_box(css(".zoomable-frame")).width
}

test "a pinch with one finger on a home zooms, whichever lands first" {
  tab = open_phone()
  fingers = [(1, olson_home), (2, east_of(olson_home, -40.0))]
  for (finger, spot) in if each(true, false) { fingers.list() } else { fingers.reversed() } {
    touch(tab, finger, spot)
  }

  slide(tab, 1, east_of(olson_home, 30.0))
  slide(tab, 2, east_of(olson_home, -70.0))
  for finger in [1, 2] { tab.finger_up(finger: finger) }
  expect tab.is_disabled("Undo")
  expect 2.4 < scale_of(tab) < 2.6
  tab.click("This morning")
  expect windows_of(tab, bluestem) == ["10 AM to 1 PM", "11 AM to 2 PM"]
}

// The corner and the + are Schoolhouse Forty's, which is selected.
table Landing | x: F64 | y: F64 {
  grass       | 1900.0 | 1300.0
  home        | 2110.0 | 2150.0
  field       | 1300.0 | 1500.0
  road        | 2500.0 | 1000.0
  corner      | 3700.0 | 1840.0
  plus        | 3475.0 | 1400.0
}

test "any pinch zooms by as much as the fingers spread, and changes nothing" {
  set_time_limit(120s)
  tab = open_phone()
  tab.click("Schoolhouse Forty")
  drawn = tab.attribute(css(".selected polygon"), "points")
  (second, dragged) = each(((4400.0, 900.0), 0.0), ((2250.0, 3080.0), 20.0))
  for landing in Landing.all {
    first = east_of((landing.x, landing.y), dragged)
    touch(tab, 1, (landing.x, landing.y))
    if dragged > 0.0 { slide(tab, 1, first) }
    touch(tab, 2, second)
    slide(tab, 1, (first.0 * 1.25 - second.0 * 0.25, first.1 * 1.25 - second.1 * 0.25))
    slide(tab, 2, (second.0 * 1.25 - first.0 * 0.25, second.1 * 1.25 - first.1 * 0.25))

    // The finger that stays down doesn't go back to dragging.
    tab.finger_up(finger: 2)
    slide(tab, 1, first)
    tab.finger_up(finger: 1)
    expect saved_example(tab).land == example.book().land and tab.is_disabled("Undo")
    expect tab.attribute(css(".selected polygon"), "points") == drawn
    expect 1.45 < scale_of(tab) < 1.55
    tab.click(css(".zoomable-buttons button:last-child"))
    expect scale_of(tab) == 1.0
  }
}

test "a finger that's off the sketch keeps another from dragging, whichever lands first" {
  tab = open_phone()
  is_first = each(true, false)
  if is_first { tab.finger_down(css(".outlook .help"), 50.0, 5.0, finger: 2) }
  touch(tab, 1, olson_home)
  if not is_first { tab.finger_down(css(".outlook .help"), 50.0, 5.0, finger: 2) }
  slide(tab, 1, east_of(olson_home, 30.0))
  for finger in [1, 2] { tab.finger_up(finger: finger) }
  expect tab.is_disabled("Undo")
}

test "after a pinch, one finger still drags to scale, and the sketch holds still under it" {
  tab = open_phone()
  touch(tab, 1, olson_home)
  touch(tab, 2, east_of(olson_home, -40.0))
  slide(tab, 2, east_of(olson_home, -80.0))
  for finger in [1, 2] { tab.finger_up(finger: finger) }
  expect 1.9 < scale_of(tab) < 2.1

  view = tab.bounding_box(css(".sketch"))
  tab.finger_down(css(".sketch"), olson_home.0, olson_home.1)
  tab.finger_move(css(".sketch"), 2310.0, 2050.0)
  tab.finger_up()
  wait(1s)
  expect saved_example(tab).land.place(9)?.points == [Point { x: 2310, y: 2050 }]
  expect tab.bounding_box(css(".sketch")) == view
}

test "a double tap on a shape selects it, and doesn't zoom" {
  tab = open_phone()
  for _ in 0..2 {
    touch(tab, 1, olson_home)
    tab.finger_up()
  }

  expect tab.value("Name") == "Olson home" and scale_of(tab) == 1.0
}
