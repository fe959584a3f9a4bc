import test_tabs { BrowserTab, css }
import ../rules/sketch { exam_in }
import ./visit { open_with, saved_picture, seat }

with test_tabs

fn two_papers() -> BrowserTab {
  tab = open_with(exam_in([["ab ab"]], [3, 1]))
  tab.click("Students")
  tab
}

test "a new paper gets a code, which no other paper may have" {
  tab = two_papers()
  expect tab.texts(css(".paper :is(.count, .rolls)"))
    == ["3 students", "101–103", "1 student", "201"]
  for name in ["Class 12 Physics", "Class 12 Physiology"] {
    tab.click("Add a paper")
    tab.type("Class and subject", name)
    tab.click("Save paper")
  }

  expect tab.is_visible("Class 12 Physics has the code 12 PHY, so choose another.")
  tab.type("Short code, for the seats", "12 BIO")
  tab.click("Save paper")
  expect tab.texts(css(".paper .paper-tag")) == ["P1", "P2", "12 PHY", "12 BIO"]
}

test "a paper can be renamed, but not to nothing" {
  tab = two_papers()
  tab.click("More for Paper 2")
  tab.click("Rename paper")
  tab.type("Class and subject", " ")
  tab.click("Save paper")
  expect tab.is_visible("Give the paper a name.")
  tab.type("Class and subject", "Hindi")
  tab.click("Save paper")
  expect tab.texts(css(".paper h3")) == ["Paper 1", "Hindi"]
}

test "removing a paper asks first, and takes it off the benches and the brush" {
  tab = two_papers()
  for answer in ["Cancel", "Remove"] {
    expect saved_picture(tab) == ["ab ab"]
    tab.click("More for Paper 1")
    tab.click("Remove paper")
    expect tab.has_text(css("dialog"), "its 3 students will be removed too")
    tab.click(answer)
  }

  tab.click("Seats")
  tab.click(seat("A1"))
  expect saved_picture(tab) == ["bb .b"]
}
