// A soak's plots, their figures and its boxes are never cut off, from 320 pixels up.
import test_tabs { BrowserTab, css, open_tab, wait }
import ./helpers { is_inside, open_at_soak, put_on_bench, record }
import ./machines/catalog
import ./rules/gauge { Amount }
import ./rules/sheet { Sheet }
import ./rules/toy { after, sheet_at }

with test_tabs

// A cell cuts off whatever spills out of it, and so does its table.
fn expect_whole_soaks(tab: BrowserTab) {
  cells = tab.bounding_boxes(css(".soak td:has(.drift)"))
  for drawn in tab.bounding_boxes(css(".drift :is(svg, circle, polyline, small)")) {
    expect cells.any(cell => is_inside(drawn, cell))
  }

  expect not tab.overflows_horizontally(css("html, .soak, .soak td, .soak .box, .drift small"))
}

test "a narrow phone shows both points of each plot, its figure and every digit" {
  set_time_limit(120s)
  tab = open_at_soak()
  tab.click("Switch on")
  record(tab, ["12.012", "950.2", "21.4"])
  wait(5m)
  record(tab, ["11.874", "1063.6", "38.9"])
  for width in [320, 360, 375] {
    tab.resize(width, 800)
    expect tab.texts(css("#card .drift")) == ["−0.138 V", "+113.4 mA", "+17.5 °C"]
    expect tab.count(css("#card .drift circle")) == 6
    expect_whole_soaks(tab)
  }
}

test "the example's six plots show all of their points at 320 pixels" {
  tab = open_tab("/")
  tab.resize(320, 800)
  expect tab.count(css(".drift svg")) == 6 and tab.count(css(".drift circle")) == 22
  expect_whole_soaks(tab)
}

// Every good reading has three decimals, and the board's soak ends on the longest bad one.
fn after_soak(machine: Int) -> Sheet {
  var sheet = sheet_at(catalog.plans[machine], "6.1")
  soak = sheet.next_step() else panic("no soak")
  sheet.begin(soak, after(0s))
  for i, prompt in soak.prompts() {
    limits = sheet.limits(prompt.gauge)
    good: Amount = if prompt.minute == 0 { limits.low + 0.002 } else { limits.high - 0.001 }
    value: Amount = if i + 1 == soak.prompts().size { -999_999_998.999 } else { good }
    sheet.take_reading(prompt, value, after(1m * Int(prompt.minute)))
  }

  sheet.confirm_power_off()
  sheet
}

test "whatever was read, every machine's soaks are whole at any width, and on paper" {
  set_time_limit(5m)
  tab = open_tab("/")
  put_on_bench(tab, after_soak(each(0..3)))
  for width in [320, 340, 390, 480, 639, 640, 750, 765, 780, 820, 1088, 1200, 1280] {
    tab.resize(width, 800)
    expect_whole_soaks(tab)
  }

  tab.resize(660, 900)
  tab.set_printing(true)
  expect_whole_soaks(tab)
}
