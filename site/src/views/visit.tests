// Helpers for the page's tests.
import json
import test_tabs { BrowserTab, css, open_blank_tab }
import ../rules/exam { Exam }
import ../rules/sketch { picture }

// Opens the page with this exam already saved. It goes where an older page would have put it,
// since a test can't reach the safer place until the page is open.
pub fn open_with(exam: Exam) -> BrowserTab {
  tab = open_blank_tab()
  tab.store(:local, "exam", json.encode(exam))
  tab.visit("/")
  tab
}

// Chooses Open a saved copy, and picks a file that has these contents.
pub fn open_file(tab: BrowserTab, contents: [u8]) {
  tab.add_file("copy.json", "application/json", contents)
  tab.type(css("header input[type=file]"), "copy.json")
}

// The target for a seat such as "B4".
pub fn seat(label: Str) -> Text { css(".seat[aria-label^='{label}:']") }

// What each row of the open room shows, as in "101 C1|C2|".
pub fn drawn_rows(tab: BrowserTab) -> List<Text> {
  List.filled_by(tab.count(css(".bench-row")), row => {
    List
      .filled_by(tab.count(css(".seat[id^='seat-{row}-']")), column => {
        tab.texts(css("#seat-{row}-{column} > :not(.pin)")).filter(text => text != "").join(" ")
      })
      .join("|")
  })
}

pub fn saved_exam(tab: BrowserTab) -> Exam {
  json.decode<Exam>(tab.stored(:unsent, "exam") else (tab.stored(:local, "exam") else ""))
}

// The paint that's saved for the room at this position, as a sketch.
pub fn saved_picture(tab: BrowserTab, room: Size = 0) -> List<Text> {
  picture(saved_exam(tab).rooms[room])
}
