import test_tabs { css, open_blank_tab, open_tab, wait }
import ./helpers { puzzle_on }
import ./player { clear_by_hints, clear_morning, clock_on, sheet_letters, tear_round_jam }

with test_tabs

test "earlier days can be played, but not later ones" {
  tab = open_tab("/")
  todays = sheet_letters(tab)
  expect tab.is_disabled("Day after")
  tab.click("Day before")
  expect tab.is_visible("Feb 28, 2027") and sheet_letters(tab) != todays
  tab.click("Day after")
  expect sheet_letters(tab) == todays and tab.is_disabled("Day after")
}

test "paging back over the new year reaches that day's own sheets"
    with Clock = clock_on("2027-01-02") {
  tab = open_tab("/")
  for _ in 0..3 { tab.click("Day before") }
  tab.click("Evening")
  expect tab.is_visible("Dec 30, 2026")
  expect sheet_letters(tab) == puzzle_on("2026-12-30", :evening).sheet.letters.utf8_lossy()
}

test "the day is the player's own, and midnight doesn't take a sheet away" {
  tab = open_blank_tab()
  tab.set_time_zone("Pacific/Honolulu")
  tab.visit("/")
  expect tab.is_visible("Feb 28, 2027") and tab.is_disabled("Day after")
  wait(62m)
  expect tab.is_visible("Feb 28, 2027") and tab.is_enabled("Day after")
}

test "clearing a sheet puts its stamp in the album, and only ticks that day's tab" {
  tab = open_tab("/")
  tab.click("Album")
  expect tab.texts(css(".tally")) == ["0 of 24 issues. Clear a sheet to collect its stamp."]
  tab.click("Close")
  clear_morning(tab)
  tab.click("Album")
  expect tab.has_text(css(".tally"), "1 of 24 issues.")
  expect tab.texts(css(".collected > span")) == ["In the Orchard"]
  tab.press("escape")
  expect tab.count(css("[role=tab] svg")) == 1
  tab.click("Day before")
  expect tab.count(css("[role=tab] svg")) == 0
}

test "a sale earns no stamp until it's the last, and an earlier day's is filed under that day" {
  set_time_limit(2m)
  tab = open_tab("/")
  tear_round_jam(tab)
  tab.click(css(".sell"))
  expect tab.stored(:local, "album") is none
  tab.click("Day before")
  tab.click("Noon")
  clear_by_hints(tab)
  expect tab.stored(:local, "album")
    == `{"entries":[{"date":"2027-02-28","shift":"noon","issue":"sea"}]}`
}

test "a sheet that was cleared while storage was full still earns its stamp" {
  set_time_limit(2m)
  tab = open_tab("/")
  tab.set_storage_full(true)
  clear_morning(tab)
  tab.set_storage_full(false)

  // This saves all that's unsaved, with the cleared sheet among it.
  tab.click("Noon")
  tab.click("Show a tear")
  tab.reload()
  expect tab.count(css("[role=tab] svg")) == 1
  expect tab.stored(:local, "album")
    == `{"entries":[{"date":"2027-03-01","shift":"morning","issue":"orchard"}]}`
}

test "a stamp that another tab saves over is put back, beside that tab's own" {
  tab = open_tab("/")
  clear_morning(tab)
  theirs = `{"date":"2027-02-01","shift":"noon","issue":"birds"}`
  tab.store(:local, "album", "\{\"entries\":[{theirs}]}")
  tab.click("Album")
  expect tab.texts(css(".collected > span")) == ["In the Orchard", "Birds of the World"]
}

test "the basics stand beside the first sheet, and the rest is behind a button" {
  tab = open_tab("/")
  expect tab.count(css(".basics")) == 1 and not tab.is_visible("There's no undo")
  tab.click("Evening")
  expect tab.count(css(".basics")) == 0
  tab.click("How to play")
  expect tab.count(css(".basics")) == 1 and tab.is_visible("There's no undo")
  for hint in ["Check my work", "Show a tear", "light bulb"] {
    expect tab.has_text(css(".booklet dl"), hint)
  }

  expect tab.has_text(css(".booklet dl"), "“Tear off” button")
}

test "sound stays off once it's been turned off" {
  tab = open_tab("/")
  tab.click("Turn sound off")
  tab.reload()
  tab.click("Turn sound on")
  expect tab.is_visible("Turn sound off")
}

test "an issue that's been cleared twice counts once, and shows its copies" {
  tab = open_tab("/")
  entries = ["2027-02-01", "2027-02-09"].map(
    date => "\{\"date\":\"{date}\",\"shift\":\"noon\",\"issue\":\"birds\"}"
  )
  tab.store(:local, "album", "\{\"entries\":[{entries.join(",")}]}")
  tab.click("Album")
  expect tab.has_text(css(".tally"), "1 of 24 issues.")
  expect tab.texts(css(".collected > span")) == ["Birds of the World ×2"]
}
