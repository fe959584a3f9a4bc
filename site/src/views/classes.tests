import test_tabs { BrowserTab, css }
import ../rules/exam { Exam }
import ../rules/sketch { exam_in }
import ./visit { open_with, saved_picture, seat }

with test_tabs

fn two_classes() -> BrowserTab {
  tab = open_with(exam_in([["ab ab"]], [3, 1]))
  tab.click("Students")
  tab
}

fn add_class(tab: BrowserTab, name: Str) {
  tab.click("Add a class")
  tab.type("Class name", name)
  tab.click("Save class")
}

test "a blank code is made from the name, which no other class may have in any case" {
  tab = open_with(Exam())
  tab.click("Students")
  for name in ["Class 9", "11 Science", "Std. XII Home Science", "class 9"] { add_class(tab, name) }
  expect tab.texts(css("dialog .alert")) == ["There's already a class called Class 9."]
  expect tab.texts(css(".class-card .class-tag")) == ["9", "11 SCI", "XII HS"]
}

test "a new class gets a code, which no other class may have" {
  tab = two_classes()
  expect tab.texts(css(".class-card :is(.count, .rolls)"))
    == ["3 students", "101–103", "1 student", "201"]
  for name in ["Class 12 Physics", "Class 12 Physiology"] { add_class(tab, name) }
  expect tab.is_visible("Class 12 Physics has the code 12 PHY, so choose another.")
  tab.type("Short code, for the seats", "12 BIO")
  tab.click("Save class")
  expect tab.texts(css(".class-card .class-tag")) == ["C1", "C2", "12 PHY", "12 BIO"]
}

test "a class can be renamed, but not to nothing" {
  tab = two_classes()
  tab.click("More for Class 2")
  tab.click("Rename class")
  tab.type("Class name", " ")
  tab.click("Save class")
  expect tab.is_visible("Give the class a name.")
  tab.type("Class name", "Hindi")
  tab.click("Save class")
  expect tab.texts(css(".class-card h3")) == ["Class 1", "Hindi"]
}

test "removing a class asks first, and takes it off the benches and the brush" {
  tab = two_classes()
  for answer in ["Cancel", "Remove"] {
    expect saved_picture(tab) == ["ab ab"]
    tab.click("More for Class 1")
    tab.click("Remove class")
    expect tab.has_text(css("dialog"), "its 3 students will be removed too")
    tab.click(answer)
  }

  tab.click("Seats")
  tab.click(seat("A1"))
  expect saved_picture(tab) == ["bb .b"]
}
