// Helpers that work the Date sheet screen, for the page's tests.
import test_tabs { BrowserTab, css, role }
import ../rules/samples { exam_week }
import ./visit { open_with }

pub fn open_date_sheet() -> BrowserTab {
  tab = open_with(exam_week())
  tab.click("Date sheet")
  tab
}

pub fn add_sitting(tab: BrowserTab, date: Str, hours: Str = "") {
  tab.click("Add a sitting")
  if date != "" { tab.type("Date", date) }
  tab.type("Time", hours)
  tab.click("Save sitting")
}

pub fn change_date(tab: BrowserTab, title: Str, date: Str) {
  for control in ["More for {title}", "Edit sitting"] { tab.click(control) }
  tab.type("Date", date)
  tab.click("Save sitting")
}

// Adds these classes to the open form, types these roll numbers in place of any others, and saves.
pub fn fill_in(tab: BrowserTab, classes: [Text], rolls: Str? = none) {
  for class in classes {
    tab.type("Whole classes", class)
    tab.click(role(:option, class))
  }

  if rolls is some(typed) { tab.type("Named roll numbers", typed) }
  tab.click("Save paper")
}

pub fn add_paper(tab: BrowserTab, sitting: Str, name: Str, classes: [Text], rolls: Str? = none) {
  tab.click("Add a paper to {sitting}")
  tab.type("Paper name", name)
  fill_in(tab, classes, rolls: rolls)
}

pub fn papers(tab: BrowserTab) -> Text {
  tab.texts(css(".paper :is(b, .count, .writers span)")).join("|")
}
