import test_tabs { BrowserTab, open_blank_tab }
import ../rules/sketch { full_and_locked }
import ../views/visit { drawn_rows, seat }

with test_tabs

// Opens the page on what an older version of it saved.
fn upgraded() -> BrowserTab {
  tab = open_blank_tab()
  tab.store(:local, "exam", json.encode(full_and_locked()))
  tab.visit("/")
  tab
}

test "an older page's exam opens as it was, and a change is saved where it outlasts a crash" {
  tab = upgraded()
  expect drawn_rows(tab) == ["6A01 C6|7A02 C7|6A03 C6|7A04 C7", "7A01 C7|6A02 C6|7A03 C7|6A04 C6"]
  expect tab.is_checked("Lock the seating")
  tab.click("Broken")
  tab.press_in(seat("A1"), "enter")
  tab.reload()
  expect tab.name_of(seat("A1")) == "A1: broken, near the door"
  expect tab.stored(:unsent, "exam") is not none
}
