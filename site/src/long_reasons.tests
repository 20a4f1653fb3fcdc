// Whatever she writes for the record is kept whole, however long.
import test_tabs { css, open_tab }
import ./helpers {
  doubt_field, fault_field, give_number, go_ahead_field, open_at_soak, open_file, save_file,
}

with test_tabs

// It has 2,000 characters, 300 of them with no space.
fn long_reason(first: Str) -> Text {
  "{first.repeat(300)}{" and so on".repeat(167)}. It is not the original type."
}

test "a long reason is whole after a reload, in a file, on paper and on a narrow phone" {
  set_time_limit(5m)
  (repair, doubt) = (long_reason("R"), long_reason("W"))
  tab = open_at_soak()
  tab.click("C4, −5 V capacitor")
  tab.paste("Why was it replaced?", repair)
  tab.click("Mark as replaced")
  tab.click("Step 1.1")
  tab.paste(doubt_field, doubt)
  tab.click("Strike it out")
  tab.reload()

  give_number(tab, "M/7")
  elsewhere = open_tab("/", browser: "elsewhere")
  open_file(elsewhere, save_file(tab))
  elsewhere.set_printing(true)
  for page in [tab, elsewhere] {
    page.resize(320, 640)
    expect page.texts(css(".added .ink"))[1..] == [repair, doubt]
    expect page.texts(css("#section-1 .strike > span"))[0] == "Withdrew the pass of 1.1: {doubt}"
    expect not page.overflows_horizontally(css("html, .why, .strike"))
  }
}

// Every field whose words go on the record: the presses that bring it up, and where they're
// written.
table Field | label: Str             | presses: List<Text>                       | written: Str {
  repair    | "Why was it replaced?" | ["J2, keyboard socket"]                   | "#section-8 .ink"
  doubt     | doubt_field            | ["Step 5.2"]                              | "#section-8 .ink"
  fault     | fault_field            | ["Switch on", "Stop", "The power is off"] | ".try:last-child .outcome > span"
  go_ahead  | go_ahead_field         | ["Switch on", "Something's wrong", "The power is off"] | ".go-ahead > span"
}

test "every field keeps all that's put in it, and the page wraps it wherever it's shown" {
  set_time_limit(5m)
  field = Field.all[each(0..4)]
  words = "{"W".repeat(300)}{" É, 5 Ω 🔥".repeat(4000)} It is not the original type."
  tab = open_at_soak()
  for button in field.presses { tab.click(button) }
  tab.paste(field.label, words)
  tab.press("enter")
  tab.reload()

  tab.resize(320, 640)
  for is_printing in [false, true] {
    tab.set_printing(is_printing)
    expect tab.texts(css(field.written)).any(it => it.ends_with(words))
    expect not tab.overflows_horizontally(css("html, #card, #card p, .record p"))
  }
}
