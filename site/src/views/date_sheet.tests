import test_tabs { BrowserTab, css }
import ../rules/samples { exam_week }
import ../rules/sketch { exam_in }
import ./scheduling { add_sitting, change_date, open_date_sheet, papers }
import ./visit { open_with, saved_exam }

with test_tabs

fn titles(tab: BrowserTab) -> List<Text> { tab.texts(css(".sitting h3")) }

test "the date sheet shows who writes each paper, and how many of each class have none" {
  tab = open_date_sheet()
  expect papers(tab)
    == [
      "Mathematics|5 students|Class 9",
      "Physics|5 students|11 Science",
      "Hindi|3 students|Class 9",
      "Sanskrit|2 students|9A02, 9A05",
      "Accountancy|2 students|11 Commerce",
    ].join("|")

  expect tab.texts(css(".off")) == ["No paper: 2 of 11 Commerce.", "No paper: 5 of 11 Science."]
}

test "sittings are added, redated and removed, with Undo, and nobody moves" {
  tab = open_date_sheet()
  add_sitting(tab, "", hours: "2 pm")
  add_sitting(tab, "2027-03-09", hours: " 10 am ")
  expect titles(tab) == ["Mar 8, 2027", "Mar 9, 2027, 10 am", "Mar 10, 2027", "Undated, 2 pm"]
  change_date(tab, "Mar 8, 2027", "2027-03-11")
  expect titles(tab) == ["Mar 9, 2027, 10 am", "Mar 10, 2027", "Mar 11, 2027", "Undated, 2 pm"]
  expect tab.count(css(".toast")) == 0 and saved_exam(tab).students == exam_week().students

  for control in ["More for Mar 10, 2027", "Remove sitting"] { tab.click(control) }
  expect tab.texts(css(".paper b")) == ["Mathematics", "Physics"]
  for _ in 0..4 { tab.click("Undo") }
  expect saved_exam(tab) == exam_week()
}

test "sittings that would have the same title are numbered" {
  tab = open_with(exam_in([], [1]))
  tab.click("Date sheet")
  expect tab.is_visible("Add each sitting and its papers. Students keep one seat for them all.")
  for date in ["", "2027-03-09", ""] { add_sitting(tab, date) }
  expect titles(tab) == ["Mar 9, 2027", "Undated (sitting 1)", "Undated (sitting 2)"]
}
