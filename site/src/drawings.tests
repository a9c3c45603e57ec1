// Reads back what's drawn, since a picture can be wrong while every sentence beside it is right.
import test_tabs { BoundingBox, BrowserTab, css, open_tab }
import ./visits { creek, go_to, select }

with test_tabs

fn attribute(tab: BrowserTab, selector: Str, name: Str) -> Text {
  tab.attribute(css(selector), name) else panic("there's no such attribute")
}

test "each field is colored by its own verdict" {
  tab = open_tab("/")
  expect [1, 2, 5]
      .map(id => attribute(tab, "polygon[data-field='{id}']", "data-standing"))
      .join(" ")
    == "candidate rejected waiting"
}

test "the downwind edges are those of the hour that's shown, and not of the next" {
  tab = open_tab("/")
  tab.click("Show Hansen Ridge")
  tab.click("Show 1 PM")
  expect tab.texts(css(".edge.downwind")) == ["A", "B"]
  tab.click("Show 2 PM")
  expect tab.texts(css(".edge.downwind")) == ["A", "B", "C"]
}

test "an edge's letter is just outside that edge" {
  tab = open_tab("/")
  tab.click("Show Schoolhouse Forty")

  // The east edge is at 3,700.
  expect tab.attribute(css(".edge text", text: "B"), "x")?.to_float() == 3795.0
}

test "Creek Bottom's letters stand apart, on either screen and on a phone" {
  tab = open_tab("/")
  for (screen, button) in [
    ("This morning", "Show Creek Bottom"), ("Fields and plans", "Creek Bottom"),
  ] {
    tab.click(screen)
    tab.click(button)
    for width in [390, 1300] {
      tab.resize(width, 800)
      letters = tab.bounding_boxes(css(".edge text"))
      expect letters.size == 6
      for i, letter in letters {
        // There's room for half a letter between any two.
        padded = BoundingBox {
          ..letter,
          x: letter.x - letter.width / 2.0,
          width: letter.width * 2.0,
        }

        expect not letters[..i].any(other => other.overlaps(padded))
      }
    }
  }
}

test "the wedge begins its swing at the first direction of the range" {
  tab = open_tab("/")
  tab.click("Show 2 PM")

  // A south wind's smoke goes 882 yards north, and 30 degrees to each side of that.
  wedge = attribute(tab, ".wedge", "d")
  expect wedge.starts_with("M0 0L-441 -764L") and wedge.ends_with("L441 -764Z")
  expect tab.count(css(".wisp[transform='rotate(180)']")) == 1
}

test "a bar's height follows the headcount" {
  tab = open_tab("/")
  go_to(tab, "Crew")

  // Three of the seven are there at 9, and all of them at noon.
  expect attribute(tab, ".headcount li:nth-child(1) .bar", "style").contains("17px")
  expect attribute(tab, ".headcount li:nth-child(4) .bar", "style").contains("40px")
}

test "the plan's compass has north at the top and east on the right" {
  tab = open_tab("/")
  select(tab, "Bluestem Eighty")
  expect tab.texts(css(".rose [aria-pressed=true]")) == ["SE", "SSE", "S", "SSW", "SW"]
  expect tab.bounding_box("N").y < tab.bounding_box("S").y
  expect tab.bounding_box("W").x < tab.bounding_box("E").x
}

test "good hours that are too few for a window aren't marked as one" {
  tab = open_tab("/")
  tab.type("Direction at 2 PM", "S")
  expect tab.is_visible("Bluestem Eighty at 2 PM: In a window")
  tab.type("Humidity at 3 PM", "35")
  tab.type("Gusts at 3 PM", "18")
  tab.type("Direction at 3 PM", "S")
  tab.type("Gusts at 1 PM", "25")
  expect tab.is_visible("Bluestem Eighty at 12 PM: In a window, and scheduled")
  expect tab.is_visible("Bluestem Eighty at 2 PM: Too short a spell")
}

const zoom_buttons: List<Text> = ["Zoom in", "Zoom out", "Show all"]

test "on a phone, the zoom buttons don't cover Creek Bottom" {
  tab = open_tab("/")
  tab.resize(390, 800)
  field = tab.bounding_box(css("polygon[data-field='{creek}']"))
  expect zoom_buttons.all(button => not tab.bounding_box(button).overlaps(field))
}

// A field may be drawn anywhere, and zooming moves any part of the sketch to any part of its frame.
test "the zoom buttons are outside the sketch's frame, on either screen and at any width" {
  tab = open_tab("/")
  for screen in ["This morning", "Fields and plans"] {
    tab.click(screen)
    for width in [320, 390, 768, 1300] {
      tab.resize(width, 800)
      frame = tab.bounding_box(css(".zoomable-frame"))
      expect (frame.height - tab.bounding_box(css(".sketch")).height).abs() < 1.0
      expect zoom_buttons.filter(button => tab.bounding_box(button).overlaps(frame)) == []
    }
  }
}
