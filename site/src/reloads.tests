// What the page keeps from one visit to the next.
import test_tabs { BrowserTab, css, open_tab }
import ./helpers { path }
import ./player { tear, tear_off_jam }
import ./puzzle { Shift }

with test_tabs

test "a sale outlasts catching up on the 20 days before" {
  set_time_limit(3m)
  tab = open_tab("/")
  tear_off_jam(tab)
  tab.click(css(".sell"))
  for _ in 0..20 {
    tab.click("Day before")
    for shift in ["Morning", "Noon", "Evening"] {
      tab.click(shift)
      tab.click("Show a tear")
    }
  }

  tab.reload()
  expect tab.is_visible("Mar 1, 2027") and tab.is_visible("1 of 3 served")
  expect tab.texts(css(".customer .letter")).join("") == "JAM"
}

// The field that's saved for a sheet whose only move is this tear.
fn moves_field(x: Int, y: Int, steps: Str) -> Text {
  corners = path(x, y, steps).map(corner => "\{\"x\":{corner.x},\"y\":{corner.y}}")
  "\"moves\":[\{\"tear\":[{corners.join(",")}]}]"
}

const jam_torn = moves_field(1, 3, "URRR")
const noon_torn = moves_field(2, 0, "DDDD")

fn tear_noon(tab: BrowserTab) { tear(tab, [(2, 0), (2, 4)]) }

// Damages the one saved text that has this part, whatever its key is.
fn damage(tab: BrowserTab, part: Str, damaged: Str) {
  [key] = tab.stored_keys(:local).filter(key => (tab.stored(:local, key) else "").contains(part))
    else panic("just one text should have {part}")
  tab.store(:local, key, tab.stored(:local, key)?.replace(part, damaged))
}

// The first release saved all of the sheets in one text. Each is a name, and its progress as JSON.
fn store_old_save(tab: BrowserTab, sheets: [(Text, Text)]) {
  filed = sheets.map(((name, progress)) => "\{\"name\":\"{name}\",\"progress\":{progress}}")
  tab.store(:local, "sheets", "\{\"sheets\":[{filed.join(",")}]}")
}

test "only the sheet whose moves are damaged starts again, and it can be played again" {
  tab = open_tab("/")
  tear_off_jam(tab)
  tab.click("Noon")
  tear_noon(tab)
  damage(tab, noon_torn, `"moves":"x"`)
  tab.reload()
  expect tab.texts(css(".tag")) == ["Sell JAM"]
  tab.click("Noon")
  expect tab.is_disabled("Fresh sheet")
  tear_noon(tab)
  tab.reload()
  expect tab.texts(css(".tag")) == ["Sell JAM"]
  tab.click("Noon")
  expect tab.is_enabled("Fresh sheet")
}

test "an old save that has one damaged sheet keeps the other" {
  tab = open_tab("/")
  store_old_save(tab, [
    ("2027-03-01 noon", `{"moves":"x"}`),
    ("2027-03-01 morning", "\{{jam_torn}}"),
  ])
  tab.reload()
  expect tab.texts(css(".tag")) == ["Sell JAM"]
  tab.click("Noon")
  expect tab.is_disabled("Fresh sheet")
}

// A test that makes no sound and uses no pointer needs no Chromium.
fn open_muted() -> BrowserTab {
  tab = open_tab("/")
  tab.click("Turn sound off")
  tab
}

// Any untorn sheet can be torn straight down, one stamp from its left.
fn tear_off_column(tab: BrowserTab, shift: Shift) {
  tab.click(shift.title)
  keys = "down enter {"down ".repeat(shift.rows)}enter"
  for key in keys.words() { tab.press_in(css("#board"), key) }
}

fn column_torn(shift: Shift) -> Text { moves_field(1, 0, "D".repeat(shift.rows)) }

// What each of the day's sheets shows after a reload.
fn screens(tab: BrowserTab) -> List<Text> {
  tab.reload()
  Shift.all.map(shift => {
    tab.click(shift.title)
    tab.screen()
  })
}

// The day's sheets have each had a column torn off. Puts this text in place of one's saved moves.
fn expect_only_it_starts_again(tab: BrowserTab, victim: Shift, damaged: Str) {
  album = `{"entries":[{"date":"2027-02-01","shift":"noon","issue":"birds"}]}`
  tab.store(:local, "album", album)
  before = screens(tab)
  damage(tab, column_torn(victim), damaged)
  for at, screen in screens(tab) { expect (screen == before[at]) == (at != Int(victim)) }
  tear_off_column(tab, victim)
  for at, screen in screens(tab) { expect at == Int(victim) or screen == before[at] }
  tab.click(victim.title)
  expect tab.is_enabled("Fresh sheet") and tab.stored(:local, "album") == album
}

// saves.tests and old_save.tests draw many more kinds of damage, without a page.
test "whatever is written over one sheet's play, the others and the album stay as they were" {
  set_time_limit(2m)
  (victim, damaged) = each((Shift.morning, `"moves":[{"te`), (Shift.evening, `"clues":{}`))
  tab = open_muted()
  for shift in Shift.all { tear_off_column(tab, shift) }
  expect_only_it_starts_again(tab, victim, damaged)
}

test "whatever value one sheet has in an old save, the others and the album stay as they were" {
  set_time_limit(2m)
  (victim, damaged) = each((Shift.morning, `"moves":{}`), (Shift.noon, `"tears_shown":-1`))
  tab = open_muted()
  store_old_save(tab, Shift.all.map(it => ("2027-03-01 {it.name}", "\{{column_torn(it)}}")))
  expect_only_it_starts_again(tab, victim, damaged)
}
