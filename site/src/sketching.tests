import test_tabs { BrowserTab, css, open_tab, wait }
import ./visits { bluestem, obstacles_of, open_editor, schoolhouse, windows_of }

with test_tabs

// Puts the pointer at a spot on the sketch, in yards.
fn point_at(tab: BrowserTab, x: Int, y: Int) { tab.point_at(css(".sketch"), F64(x), F64(y)) }

fn pull(tab: BrowserTab, from: (Int, Int), to: (Int, Int)) {
  point_at(tab, from.0, from.1)
  tab.pointer_down()
  point_at(tab, to.0, to.1)
}

fn corners(tab: BrowserTab) -> Text { tab.attribute(css(".selected polygon"), "points") else "" }

const forty_corners = "3250,1400 3700,1400 3700,1840 3250,1840"

test "a home that's dragged into the smoke takes the field's windows away" {
  tab = open_editor()
  pull(tab, (2110, 2150), (1000, 2100))
  tab.pointer_up()
  tab.click("This morning")
  expect obstacles_of(tab, bluestem) == ["Smoke may reach Olson home."]
}

test "a field follows the pointer, to scale, zoomed in or not" {
  tab = open_editor()
  pull(tab, (3400, 1500), (3100, 1700))
  tab.pointer_up()
  expect corners(tab) == "2950,1600 3400,1600 3400,2040 2950,2040"
  expect tab.is_visible("About 41 acres. Edges in yards: A 450, B 440, C 450, D 440.")

  tab.click("Zoom in")
  wait(1s)
  pull(tab, (2950, 1600), (2750, 1500))
  tab.pointer_up()
  expect corners(tab) == "2750,1500 3400,1600 3400,2040 2950,2040"
}

test "a drag goes on past the side of the sketch, and ends where it's let go" {
  tab = open_editor()
  pull(tab, (3400, 1500), (3400, -300))
  tab.pointer_up()
  expect corners(tab) == "3250,0 3700,0 3700,440 3250,440" and not tab.is_disabled("Undo")
}

test "a sketch that's zoomed in holds still while the mouse drags a shape" {
  tab = open_editor()
  tab.click("Zoom in")
  wait(1s)
  view = tab.bounding_box(css(".sketch"))
  pull(tab, (3400, 1500), (3100, 1700))
  tab.pointer_up()
  wait(1s)
  expect corners(tab) == "2950,1600 3400,1600 3400,2040 2950,2040"
  expect tab.bounding_box(css(".sketch")) == view
}

test "a finger drags a field down the sketch, in place of scrolling the page" {
  tab = open_editor()
  tab.finger_down(css(".sketch"), 3400.0, 1500.0)
  for y in [1600.0, 1750.0, 1900.0] { tab.finger_move(css(".sketch"), 3400.0, y) }
  tab.finger_up()
  expect corners(tab) == "3250,1800 3700,1800 3700,2240 3250,2240"
}

test "each arrow key nudges a field its own way" {
  tab = open_editor()
  for key in ["up", "up", "down", "left", "left", "left", "right"] {
    tab.press_in("Move Schoolhouse Forty", key)
  }

  expect corners(tab) == "3210,1380 3660,1380 3660,1820 3210,1820"
}

test "Escape calls off a drag" {
  tab = open_editor()
  pull(tab, (3400, 1500), (3100, 1700))
  expect corners(tab) != forty_corners
  tab.press("escape")
  tab.pointer_up()
  expect corners(tab) == forty_corners
}

test "a shaky click doesn't move a field, and a real move asks about its breaks again" {
  tab = open_editor()
  pull(tab, (700, 2850), (712, 2850))
  tab.pointer_up()
  tab.click("This morning")
  expect windows_of(tab, bluestem).size == 2

  tab.click("Fields and plans")
  tab.press_in("Move corner 1", "right")
  tab.click("This morning")
  expect obstacles_of(tab, bluestem)
    == ["The firebreak hasn't been given for edges A (north) and D (west)."]
}

test "a corner waits where it is when it's pulled across its field" {
  tab = open_editor()
  tab.click("Schoolhouse Forty")
  pull(tab, (3250, 1400), (3350, 1500))
  point_at(tab, 4000, 1600)
  tab.pointer_up()
  expect corners(tab) == "3350,1500 3700,1400 3700,1840 3250,1840"
}

test "a corner is added and removed" {
  tab = open_editor()
  tab.click("Schoolhouse Forty")
  pull(tab, (3475, 1400), (3475, 1200))
  tab.pointer_up()
  expect corners(tab) == "3250,1400 3475,1200 3700,1400 3700,1840 3250,1840"
  tab.click("Remove this corner")
  expect corners(tab) == forty_corners
}

test "a place that's removed is no longer an obstacle" {
  tab = open_editor()
  tab.click("Prairie View School")
  tab.click("Remove from the sketch")
  tab.click("This morning")
  expect obstacles_of(tab, schoolhouse)[0] == "The water on hand hasn't been given."
}

test "a new association starts on an empty sketch, and a new field has no plan" {
  tab = open_tab("/")
  tab.click("Use my own fields")
  expect tab.count(css(".thing")) == 0
  tab.click("Add a field")
  expect tab.is_focused("Name")
  tab.type("Name", "Back Forty")
  tab.click("Add a road")
  expect tab.texts(css(".thing")) == ["Back Forty", "Unnamed road"]
  tab.click("This morning")
  expect obstacles_of(tab, 1)[0] == "The plan has 14 numbers left blank."
}
