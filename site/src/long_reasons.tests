// Whatever she writes for the record is kept whole, however long.
import test_tabs { BrowserTab, css, open_tab }
import ./helpers { give_number, old_marlowe, open_file, open_saved, save_file }

with test_tabs

// It has 2,000 characters, 300 of them with no space.
fn long_reason(first: Str) -> Text {
  ending = " It is not the original type."
  "{first.repeat(300)}{" and so on".repeat(200)}".first_bytes(2000 - ending.size) + ending
}

test "a long reason is whole after a reload, in a file, on paper and on a narrow phone" {
  set_time_limit(5m)
  (repair, doubt) = (long_reason("R"), long_reason("W"))
  tab = open_saved(old_marlowe)
  tab.click("C4, −5 V capacitor")
  tab.paste("Why was it replaced?", repair)
  tab.click("Mark as replaced")
  tab.click("Step 1.1")
  tab.paste("If you doubt that pass, say why", doubt)
  tab.click("Strike it out")
  tab.reload()

  give_number(tab, "M/7")
  elsewhere = open_tab("/", browser: "elsewhere")
  open_file(elsewhere, save_file(tab))
  elsewhere.set_printing(true)
  for page in [tab, elsewhere] {
    page.resize(320, 640)
    expect page.texts(css(".added .ink"))[1..] == [repair, doubt]
    expect page.texts(css("#section-1 .strike > span"))[0] == "Withdrew the pass of 1.1: {doubt}"
    expect not page.overflows_horizontally(css("html, .why, .strike"))
  }
}
