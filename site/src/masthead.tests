import test_tabs { css, open_blank_tab, open_tab, wait }
import ./helpers { puzzle_on }
import ./player { clock_on, sheet_letters }

with test_tabs

test "earlier days can be played, but not later ones" {
  tab = open_tab("/")
  todays = sheet_letters(tab)
  expect tab.is_disabled("Day after")
  tab.click("Day before")
  expect tab.is_visible("Feb 28, 2027") and sheet_letters(tab) != todays
  tab.click("Day after")
  expect sheet_letters(tab) == todays and tab.is_disabled("Day after")
}

test "paging back over the new year reaches that day's own sheets"
    with Clock = clock_on("2027-01-02") {
  tab = open_tab("/")
  for _ in 0..3 { tab.click("Day before") }
  tab.click("Evening")
  expect tab.is_visible("Dec 30, 2026")
  expect sheet_letters(tab) == puzzle_on("2026-12-30", :evening).sheet.letters.utf8_lossy()
}

test "the day is the player's own, and midnight doesn't take a sheet away" {
  tab = open_blank_tab()
  tab.set_time_zone("Pacific/Honolulu")
  tab.visit("/")
  expect tab.is_visible("Feb 28, 2027") and tab.is_disabled("Day after")
  wait(62m)
  expect tab.is_visible("Feb 28, 2027") and tab.is_enabled("Day after")
}

test "the basics stand beside the first sheet, and the rest is behind a button" {
  tab = open_tab("/")
  expect tab.count(css(".basics")) == 1 and not tab.is_visible("There's no undo")
  tab.click("Evening")
  expect tab.count(css(".basics")) == 0
  tab.click("How to play")
  expect tab.count(css(".basics")) == 1 and tab.is_visible("There's no undo")
  for hint in ["Check my work", "Show a tear", "light bulb"] {
    expect tab.has_text(css(".booklet dl"), hint)
  }

  expect tab.has_text(css(".booklet dl"), "“Tear off” button")
}

test "sound stays off once it's been turned off" {
  tab = open_tab("/")
  tab.click("Turn sound off")
  tab.reload()
  tab.click("Turn sound on")
  expect tab.is_visible("Turn sound off")
}
