// Steps and questions that the page tests share.
import test_tabs { BrowserTab, css }

pub fn choose_machine(tab: BrowserTab, name: Str) { tab.click(css("[role=tab]", showing: name)) }

pub fn tally(tab: BrowserTab) -> Text { tab.texts(css(".tally")).join("") }

// The numbers of the record's lines that have this status.
pub fn lines(tab: BrowserTab, status: Str) -> Text {
  tab.texts(css(".line.is-{status} .line-number")).join(" ")
}
