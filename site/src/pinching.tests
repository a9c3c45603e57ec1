// A pinch zooms the editor's sketch, and changes nothing on it, wherever the fingers land.
import test_tabs { BrowserTab, css, open_blank_tab, wait }
import ./visits { bluestem, windows_of }

with test_tabs

// A spot on the sketch, in yards.
type Spot = (F64, F64)

const olson_home: Spot = (2110.0, 2150.0)

// On this phone, a pixel is about 15 yards.
const yards_per_pixel = 15.0

fn open_phone() -> BrowserTab {
  tab = open_blank_tab()
  tab.add_touch_screen()
  tab.resize(390, 800)
  tab.visit("/")
  tab.click("Fields and plans")
  tab
}

// A finger's place is given on the frame, which stays put as the sketch zooms.
fn in_frame(tab: BrowserTab, spot: Spot) -> (F64, F64) {
  scale = tab.bounding_box(css(".zoomable-frame")).width / 5280.0
  (spot.0 * scale, spot.1 * scale)
}

fn touch(tab: BrowserTab, finger: Int, spot: Spot) {
  (x, y) = in_frame(tab, spot)
  tab.finger_down(css(".zoomable-frame"), x, y, finger: finger)
}

fn slide(tab: BrowserTab, finger: Int, spot: Spot) {
  (x, y) = in_frame(tab, spot)
  tab.finger_move(css(".zoomable-frame"), x, y, finger: finger)
}

fn east_of(spot: Spot, pixels: F64) -> Spot { (spot.0 + pixels * yards_per_pixel, spot.1) }

fn scale_of(tab: BrowserTab) -> F64 {
  wait(1s)
  tab.bounding_box(css(".sketch")).width / tab.bounding_box(css(".zoomable-frame")).width
}

test "a pinch with one finger on a home zooms, whichever lands first" {
  tab = open_phone()
  fingers = [(1, olson_home), (2, east_of(olson_home, -40.0))]
  for (finger, spot) in if each(true, false) { fingers.list() } else { fingers.reversed() } {
    touch(tab, finger, spot)
  }

  slide(tab, 1, east_of(olson_home, 30.0))
  slide(tab, 2, east_of(olson_home, -70.0))
  for finger in [1, 2] { tab.finger_up(finger: finger) }
  expect tab.is_disabled("Undo")
  expect 2.4 < scale_of(tab) < 2.6
  tab.click("This morning")
  expect windows_of(tab, bluestem) == ["10 AM to 1 PM", "11 AM to 2 PM"]
}
