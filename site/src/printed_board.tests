// Zooming is a way to reach a small part, and never changes the printout.
import test_tabs { BrowserTab, css, open_tab, wait }
import ./helpers { is_inside, mark_part }

with test_tabs

const frame = `[aria-label="Board diagram"]`

// Where each part and mark is in the diagram's frame, to the pixel.
fn places(tab: BrowserTab) -> List<(F64, F64, F64)> {
  corner = tab.bounding_box(css(frame))
  tab.bounding_boxes(css(".part, .dot, .diamond"))
    .map(box => ((box.x - corner.x).round(), (box.y - corner.y).round(), box.width.round()))
}

fn count_in_frame(tab: BrowserTab, selector: Str) -> Int {
  shown = tab.bounding_box(css(frame))
  tab.bounding_boxes(css(selector)).count(box => is_inside(box, shown))
}

test "a diagram that's zoomed and moved is printed whole, and stays as it was on the screen" {
  set_time_limit(120s)
  tab = open_tab("/")
  mark_part(tab, "U7, fourth RAM chip", "Resoldered", "Dull joint")
  mark_part(tab, "B1, clock battery", "Cleaned", "Dusty")
  for _ in 0..2 { tab.click("Zoom in") }
  tab.press_in(css(frame), "left")
  wait(1s)
  on_screen = places(tab)
  expect count_in_frame(tab, ".part") < 18

  tab.set_printing(true)
  expect count_in_frame(tab, ".part") == 18
  expect count_in_frame(tab, `[aria-label^="C3,"] .dot`) == 1
  expect count_in_frame(tab, `:is([aria-label^="B1,"], [aria-label^="U7,"]) .diamond`) == 2
  tab.set_printing(false)
  expect places(tab) == on_screen
}

test "however the diagram has been zoomed or moved, its printout is the same" {
  set_time_limit(120s)
  tab = open_tab("/")
  tab.resize(each(390, 1280), 800)
  tab.set_printing(true)
  whole = places(tab)
  expect count_in_frame(tab, ".part") == 18
  tab.set_printing(false)

  for key in ["+", "right", "down", "+", "left", "up", "-", "0"] {
    tab.press_in(css(frame), key)
    tab.set_printing(true)
    expect places(tab) == whole
    tab.set_printing(false)
  }
}
