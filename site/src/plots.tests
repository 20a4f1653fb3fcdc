// A soak's plots, their figures and its boxes are never cut off, from 320 pixels up.
import test_tabs { BrowserTab, css, open_tab, wait }
import ./helpers { is_inside, open_at_soak, record }

with test_tabs

// A cell cuts off whatever spills out of it, and so does its table.
fn expect_whole_soaks(tab: BrowserTab) {
  cells = tab.bounding_boxes(css(".soak td:has(.drift)"))
  for drawn in tab.bounding_boxes(css(".drift :is(svg, circle, polyline, small)")) {
    expect cells.any(cell => is_inside(drawn, cell))
  }

  expect not tab.overflows_horizontally(css("html, .soak, .soak td, .soak .box, .drift small"))
}

test "a narrow phone shows both points of each plot, its figure and every digit" {
  set_time_limit(120s)
  tab = open_at_soak()
  tab.click("Switch on")
  record(tab, ["12.012", "950.2", "21.4"])
  wait(5m)
  record(tab, ["11.874", "1063.6", "38.9"])
  for width in [320, 360, 375] {
    tab.resize(width, 800)
    expect tab.texts(css("#card .drift")) == ["−0.138 V", "+113.4 mA", "+17.5 °C"]
    expect tab.count(css("#card .drift circle")) == 6
    expect_whole_soaks(tab)
  }
}

test "the example's six plots show all of their points at 320 pixels" {
  tab = open_tab("/")
  tab.resize(320, 800)
  expect tab.count(css(".drift svg")) == 6 and tab.count(css(".drift circle")) == 22
  expect_whole_soaks(tab)
}
