import test_tabs { css, open_tab, role }
import ./helpers {
  choose_machine, new_record, on_bench, open_at_soak, open_with_records, replace_part,
  stop_and_switch_off,
}

with test_tabs

test "a soak and a long reason fit a phone, a tablet and a small laptop" {
  set_time_limit(120s)
  tab = open_at_soak()
  tab.click("Switch on")
  for width in [360, 780, 1100] {
    tab.resize(width, 800)
    expect not tab.overflows_horizontally(css("html, .soak, .power-bar"))
  }

  tab.resize(360, 800)
  stop_and_switch_off(tab)
  replace_part(tab, "U7, fourth RAM chip", "x".repeat(120))
  expect not tab.overflows_horizontally(css("html"))
}

test "the printout has the record and then the board, with no controls and no plot cut off" {
  tab = open_tab("/")
  tab.resize(660, 900)
  tab.set_printing(true)
  expect tab.bounding_box(css(".record")).y < tab.bounding_box(css("aside")).y
  expect not tab.is_visible(css("button, input"))
  expect not tab.overflows_horizontally(css("html, .soak"))
}

test "the three kinds of repair and the button fit a phone" {
  tab = open_tab("/")
  tab.resize(375, 667)
  tab.click("U6, third RAM chip")
  for done in ["Replaced", "Cleaned", "Resoldered"] {
    tab.click(role(:radio, done))
    expect not tab.overflows_horizontally(css("html, dialog"))
    for target in [css("dialog label:has(:checked)"), css("dialog .primary")] {
      box = tab.bounding_box(target)
      expect box.x >= 0.0 and box.x + box.width <= 375.0
    }
  }

  tab.type("Why was it resoldered?", "Dull joint")
  tab.click("Mark as resoldered")
  expect tab.is_visible("8. Resoldered U6, the third RAM chip")
}

test "50 records and the longest number fit a phone" {
  set_time_limit(120s)
  tab = open_with_records(49)
  tab.resize(360, 640)
  new_record(tab, "Halcyon Folio", "W".repeat(40))
  expect not tab.overflows_horizontally(css("html, .shelf, .record"))
  tab.click("Remove")
  expect not tab.overflows_horizontally(css("dialog"))
  tab.click("Cancel")

  tab.click("Record on the bench")
  list = tab.bounding_box(css(".record-list"))
  expect list.x >= 0.0 and list.x + list.width <= 360.0
  expect list.y >= 0.0 and list.y + list.height <= 640.0
  expect not tab.overflows_horizontally(css(".record-list"))
  tab.press("escape")
  choose_machine(tab, "P/25")
  expect on_bench(tab) == "Pipit 16 P/25"
}
