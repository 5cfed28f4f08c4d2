// What the page keeps of each sheet from one visit to the next.
import json
import random
import test_tabs { BrowserTab, css, in_row, open_tab }
import time { Date }
import ./helpers { path }
import ./player {
  check_work, clear_morning, key_of, letters, not_saved, open_muted, receipt, red_line,
  sold_letters, take_fresh_sheet, tear, tear_along_red_line, tear_round_jam, today,
}
import ./puzzle { Shift }

with test_tabs

test "a sale outlasts catching up on the 20 days before" {
  set_time_limit(3m)
  tab = open_tab("/")
  tear_round_jam(tab)
  tab.click(css(".sell"))
  for _ in 0..20 {
    tab.click("Day before")
    for shift in ["Morning", "Noon", "Evening"] {
      tab.click(shift)
      tab.click("Show a tear")
    }
  }

  tab.reload()
  expect tab.is_visible("Mar 1, 2027") and tab.is_visible("1 of 3 served")
  expect sold_letters(tab) == "JAM"
}

// The field that's saved for a sheet whose only move is this tear.
fn moves_field(x: Int, y: Int, steps: Str) -> Text {
  corners = path(x, y, steps).map(corner => "\{\"x\":{corner.x},\"y\":{corner.y}}")
  "\"moves\":[\{\"tear\":[{corners.join(",")}]}]"
}

const jam_torn = moves_field(1, 3, "URRR")
const noon_torn = moves_field(2, 0, "DDDD")

fn tear_noon(tab: BrowserTab) { tear(tab, [(2, 0), (2, 4)]) }

// Damages the one saved text that has this part, whatever its key is.
fn damage(tab: BrowserTab, part: Str, damaged: Str) {
  [key] = tab.stored_keys(:local).filter(key => (tab.stored(:local, key) else "").contains(part))
    else panic("just one text should have {part}")
  tab.store(:local, key, tab.stored(:local, key)?.replace(part, damaged))
}

// The first release saved all of the sheets in one text. Each is a name, and its progress as JSON.
fn store_old_save(tab: BrowserTab, sheets: [(Text, Text)]) {
  filed = sheets.map(((name, progress)) => "\{\"name\":\"{name}\",\"progress\":{progress}}")
  tab.store(:local, "sheets", "\{\"sheets\":[{filed.join(",")}]}")
}

test "only the sheet whose moves are damaged starts again, and it can be played again" {
  tab = open_tab("/")
  tear_round_jam(tab)
  tab.click("Noon")
  tear_noon(tab)
  damage(tab, noon_torn, `"moves":"x"`)
  tab.reload()
  expect tab.texts(css(".tag")) == ["Sell JAM"]
  tab.click("Noon")
  expect tab.is_disabled("Fresh sheet")
  tear_noon(tab)
  tab.reload()
  expect tab.texts(css(".tag")) == ["Sell JAM"]
  tab.click("Noon")
  expect tab.is_enabled("Fresh sheet")
}

test "an old save that has one damaged sheet keeps the other" {
  tab = open_tab("/")
  store_old_save(tab, [
    ("2027-03-01 noon", `{"moves":"x"}`),
    ("2027-03-01 morning", "\{{jam_torn}}"),
  ])
  tab.reload()
  expect tab.texts(css(".tag")) == ["Sell JAM"]
  tab.click("Noon")
  expect tab.is_disabled("Fresh sheet")
}

// Any untorn sheet can be torn straight down, one stamp from its left.
fn tear_first_column(tab: BrowserTab, shift: Shift) {
  tab.click(shift.title)
  keys = "down enter {"down ".repeat(shift.rows)}enter"
  for key in keys.words() { tab.press_in(css("#board"), key) }
}

fn column_torn(shift: Shift) -> Text { moves_field(1, 0, "D".repeat(shift.rows)) }

// What each of the day's sheets shows after a reload.
fn screens(tab: BrowserTab) -> List<Text> {
  tab.reload()
  Shift.all.map(shift => {
    tab.click(shift.title)
    tab.screen()
  })
}

// The day's sheets have each had a column torn off. Puts this text in place of one's saved moves.
fn expect_only_it_starts_again(tab: BrowserTab, victim: Shift, damaged: Str) {
  album = `{"entries":[{"date":"2027-02-01","shift":"noon","issue":"birds"}]}`
  tab.store(:local, "album", album)
  before = screens(tab)
  damage(tab, column_torn(victim), damaged)
  for at, screen in screens(tab) { expect (screen == before[at]) == (at != Int(victim)) }
  tear_first_column(tab, victim)
  for at, screen in screens(tab) { expect at == Int(victim) or screen == before[at] }
  tab.click(victim.title)
  expect tab.is_enabled("Fresh sheet") and tab.stored(:local, "album") == album
}

// saves.tests and old_save.tests draw many more kinds of damage, without a page.
test "whatever is written over one sheet's play, the others and the album stay as they were" {
  set_time_limit(2m)
  (victim, damaged) = each((Shift.morning, `"moves":[{"te`), (Shift.evening, `"clues":{}`))
  tab = open_muted()
  for shift in Shift.all { tear_first_column(tab, shift) }
  expect_only_it_starts_again(tab, victim, damaged)
}

test "whatever value one sheet has in an old save, the others and the album stay as they were" {
  set_time_limit(2m)
  (victim, damaged) = each((Shift.morning, `"moves":{}`), (Shift.noon, `"tears_shown":-1`))
  tab = open_muted()
  store_old_save(tab, Shift.all.map(it => ("2027-03-01 {it.name}", "\{{column_torn(it)}}")))
  expect_only_it_starts_again(tab, victim, damaged)
}

// The sheets of today and of so many days before it, from the latest day back.
fn sheets_back(days: Int) -> List<(Text, Shift)> {
  latest = Date.parse(today) else panic("that's a date")
  List
    .filled_by(days + 1, back => latest.plus_days(-back) else panic("that's in range"))
    .flat_map(date => Shift.all.map(shift => ("{date}", shift)))
}

test "a cleared sheet keeps its receipt behind a year of other sheets" {
  set_time_limit(2m)
  tab = open_tab("/")
  clear_morning(tab)
  others = sheets_back(365).filter(((date, _)) => date != today)
  for (date, shift) in others {
    tab.store(:local, key_of(shift, date: date), "\{{column_torn(shift)}}", is_heard: false)
  }

  tab.click("Noon")
  tear_noon(tab)
  tab.reload()
  tab.click("Morning")
  expect receipt(tab) == ["1 sheet", "0 hints", "3 of 3 words on theme"]
  tab.click("Day before")
  expect tab.is_enabled("Fresh sheet")
  for (date, shift) in others {
    expect tab.stored(:local, key_of(shift, date: date)) == "\{{column_torn(shift)}}"
  }
}

// That's as many as the first release kept.
test "an old save's 60 sheets open as they were left, and a fresh sheet outlasts its old copy" {
  set_time_limit(3m)
  tab = open_tab("/")
  names = sheets_back(19).map(((date, shift)) => "{date} {shift.name}")
  store_old_save(tab, List.filled_by(60, at => {
    moves = if at == 0 { jam_torn } else { column_torn(Shift.all[at % 3]) }
    mark = json.fill(`{"customer":?,"stamp":{"column":0,"row":0}}`, at / 3 % 3)
    (names[at], "\{{moves},\"marks\":[{mark}],\"clues\":[0]}")
  }))

  tab.reload()
  expect tab.texts(css(".tag")) == ["Sell JAM"]
  take_fresh_sheet(tab)
  tab.reload()
  expect tab.is_disabled("Fresh sheet")
  for at in 1..60 {
    if at % 3 == 0 { tab.click("Day before") }
    tab.click(Shift.all[at % 3].title)
    expect tab.is_enabled("Fresh sheet")
    expect tab.count(css(".stamp.marked.seat-{at / 3 % 3}")) == 1
  }

  tab.reload()
  clear_morning(tab)
  expect receipt(tab) == ["2 sheets", "1 hint", "3 of 3 words on theme"]
}

test "an old copy replaces no later play, even if it's saved again or that play is damaged" {
  tab = open_muted()
  store_old_save(tab, [("2027-03-01 morning", "\{{jam_torn}}")])
  tab.click(css(".sell"))
  store_old_save(tab, [("2027-03-01 morning", "\{{jam_torn},\"tears_shown\":1}")])
  expect tab.is_visible("1 of 3 served")
  tab.reload()
  expect tab.is_visible("1 of 3 served")
  damage(tab, `"JAM"`, "JAM")
  tab.reload()
  expect tab.is_disabled("Fresh sheet")
}

test "an old save that can't be read is left as it is, and later play is kept" {
  tab = open_muted()
  tab.store(:local, "sheets", `{"sheets":[{"na`)
  tear_first_column(tab, :morning)
  tab.reload()
  expect tab.texts(css(".tag")) == ["Sell ALE"]
    and tab.stored(:local, "sheets") == `{"sheets":[{"na`
}

test "two tabs that tear different sheets both keep both tears" {
  (one, other) = (open_tab("/"), open_tab("/"))
  tear_round_jam(one)
  other.click("Noon")
  tear_noon(other)
  for tab in [one, other] {
    tab.reload()
    expect tab.texts(css(".tag")) == ["Sell JAM"]
    tab.click("Noon")
    expect tab.is_enabled("Fresh sheet")
  }
}

test "with no room, play goes on and the page says so, until it has all been saved" {
  set_time_limit(2m)
  tab = open_muted()
  store_old_save(tab, [("2027-03-01 morning", "\{{jam_torn}}")])
  tear_first_column(tab, :evening)
  expect not tab.is_visible(not_saved)
  tab.set_storage_full(true)
  tear_first_column(tab, :noon)
  tab.click("Morning")
  tab.click(css(".sell"))
  tab.click("Noon")
  expect tab.is_enabled("Fresh sheet") and tab.is_visible(not_saved)

  finds_room = each(true, false)
  if finds_room {
    tab.set_storage_full(false)
    tab.click(css(".seat-0 .clue button"))
    expect not tab.is_visible(not_saved)
  }

  tab.reload()
  expect tab.is_enabled("Fresh sheet") and tab.is_visible("1 of 3 served") == finds_room
  tab.click("Noon")
  expect tab.is_enabled("Fresh sheet") == finds_room
  tab.click("Evening")
  expect tab.is_enabled("Fresh sheet")
}

type Step = show_tear | ask | tear_off | sell | pencil | tear_first_column
type Errand = reload | other_sheet | other_day

fn take_step(tab: BrowserTab, step: Step, seat: Int) {
  press = match step {
    :show_tear => css("footer button:enabled", text: "Show a tear")
    :ask => css(".seat-{seat} .clue button")
    :tear_off => css(".seat-{seat} .tear-off")
    :sell => css(".seat-{seat} .sell:first-child")
    :pencil => {
      for key in ["right", "p"] { tab.press_in(css("#board"), key) }
      return
    }
    :tear_first_column => return tear_first_column(tab, :morning)
  }

  if tab.count(press) == 1 { tab.click(press) }
}

// All that the hints have put on the sheet and the cards, and whether another tear is on offer.
fn hints_on_show(tab: BrowserTab) -> (Text?, List<Text>, Text, Bool) {
  (red_line(tab), tab.texts(css(".wish")), letters(tab, "marked"), tab.is_enabled("Show a tear"))
}

test "after any play, a sheet's hints are the same when the player comes back to it" {
  set_time_limit(3m)
  tab = open_muted()
  var rng = random.new(each(0..8))
  for _ in 0..10 {
    for _ in 0..2 {
      take_step(tab, Step.all[rng.below(Step.all.size)], rng.below(3))
    }

    if tab.count(css(".receipt")) > 0 { break }
    before = hints_on_show(tab)
    match Errand.all[rng.below(Errand.all.size)] {
      :reload => tab.reload()
      :other_sheet => for label in ["Noon", "Morning"] { tab.click(label) }
      :other_day => for label in ["Day before", "Day after"] { tab.click(label) }
    }

    expect hints_on_show(tab) == before
  }
}

// Players have texts like this one, so leave it as it is.
const hinted_morning = [
  `{"moves":[{"tear":[{"x":1,"y":3},{"x":1,"y":2},{"x":2,"y":2},{"x":3,"y":2},{"x":4,"y":2}]},`,
  `{"sell":[0,{"column":1,"row":2},"JAM"]}],"clues":[2,2],"tears_shown":1,"checks":1,`,
  `"known":"can_be_cleared","wishes":[{"word":"JAM","stamps":3584,"told":"nothing"},`,
  `{"word":"PEAR","stamps":368,"told":"nothing"},{"word":"LEMON","stamps":143,"told":"word"}],`,
  `"shown_tear":{"path":[{"x":3,"y":2},{"x":3,"y":1},{"x":2,"y":1},{"x":1,"y":1},{"x":0,"y":1}],`,
  `"plan":[],"is_drawn":false}}`,
].join("")

test "a sheet with every kind of hint is saved as it always has been" {
  set_time_limit(2m)
  tab = open_tab("/")
  tear_round_jam(tab)
  for _ in 0..2 { tab.click(css(".seat-2 .clue button")) }
  for control in ["Show a tear", "Sell JAM", "Check my work"] { tab.click(control) }
  expect tab.stored(:local, key_of(:morning)) == hinted_morning
}

test "a sheet that was saved with every kind of hint opens with them all paid for" {
  set_time_limit(2m)
  tab = open_tab("/")
  tab.store(:local, key_of(:morning), hinted_morning)
  tab.reload()
  expect tab.is_visible("1 of 3 served") and red_line(tab) is none
  expect tab.texts(in_row("Miss Tanaka", css(".wish"))) == ["LEMON"]
  expect check_work(tab) == "This sheet can still be cleared."
  tab.click("Show a tear")

  // That's by (3,2), (3,1) and (0,1), on a piece that has drifted up and left by 8.
  expect red_line(tab) == "336,276 336,156 236,156 136,156 36,156"
  tear_along_red_line(tab)
  for word in ["PEAR", "LEMON"] { tab.click("Sell {word}") }
  expect receipt(tab)[1] == "4 hints"
}
