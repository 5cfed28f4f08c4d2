// Helpers for page tests. Places are in stamps from the sheet's top left.
import clock { FakeClock }
import json
import test_tabs { BrowserTab, css, open_tab }
import time
import ./grid { Corner }
import ./layout { Point }
import ./progress { Progress }
import ./puzzle { Shift }

// A test's clock starts on this day. Its morning has JAM, PEAR and LEMON, and its noon has orders
// of 4, 4, 6 and 6.
//
//     L E N M     S E D C T     A A R L L Y
//     A R P O     G I L O N     E D N I B O
//     E J M A     H L I M T     S P T E D I
//                 R E F I E     T C E L E T
//                               E R O W L V
pub const today = "2027-03-01"

// It's much quicker to start on another day than to page back to it.
pub fn clock_on(date: Str) -> FakeClock {
  FakeClock { ms: time.parse("{date}T09:00:00Z")?.ms() else panic("that isn't a date") }
}

pub fn open_sheet(shift: Shift) -> BrowserTab {
  tab = open_tab("/")
  tab.click(shift.title)
  tab
}

// A test that makes no sound and uses no pointer needs no Chromium.
pub fn open_muted() -> BrowserTab {
  tab = open_tab("/")
  tab.click("Turn sound off")
  tab
}

// A place on an untorn sheet, in the board's own units.
pub fn on_board(x: F64, y: F64) -> (F64, F64) { (44.0 + 100.0 * x, 44.0 + 120.0 * y) }

pub fn point_at(tab: BrowserTab, x: F64, y: F64) {
  (left, top) = on_board(x, y)
  tab.point_at(css("#board"), left, top)
}

pub fn tap(tab: BrowserTab, x: F64, y: F64) {
  point_at(tab, x, y)
  tab.pointer_down()
  tab.pointer_up()
}

// Drags through these corners, and doesn't let go.
pub fn drag(tab: BrowserTab, corners: [(Int, Int)]) {
  for at, (x, y) in corners {
    point_at(tab, F64(x), F64(y))
    if at == 0 { tab.pointer_down() }
  }
}

pub fn tear(tab: BrowserTab, corners: [(Int, Int)]) {
  drag(tab, corners)
  tab.pointer_up()
}

// A path's corners, as `drag` and `tear` take them.
pub fn pairs(path: [Corner]) -> List<(Int, Int)> { path.map(it => (Int(it.x), Int(it.y))) }

// Presses "Fresh sheet", and says yes when it asks.
pub fn take_fresh_sheet(tab: BrowserTab) {
  tab.click("Fresh sheet")
  tab.click("Take one")
}

// The title of the sheet that's open.
pub fn open_title(tab: BrowserTab) -> Text {
  tab.texts(css("[role=tab][aria-selected=true]")).join("")
}

// All of the sheet's letters, in reading order.
pub fn sheet_letters(tab: BrowserTab) -> Text { tab.texts(css("#board .letter")).join("") }

// The words that have been sold, run together in the queue's order.
pub fn sold_letters(tab: BrowserTab) -> Text { tab.texts(css(".customer .letter")).join("") }

// The points of a line that's drawn on the board, in the board's own units.
pub fn points_of(tab: BrowserTab, line: Str) -> List<Point> {
  points = tab.attribute(line, "points") else panic("the line has no points")
  points.words().list().map(point => {
    [x, y] = point.split(',').list().filter_map(it => it.to_float()) else panic("a bad point")
    Point { x, y }
  })
}

pub fn advice(tab: BrowserTab) -> Text { tab.texts(css(".blotter [role=status]")).join("") }

// The letters of the stamps that have this class, in reading order.
pub fn letters(tab: BrowserTab, class: Str) -> Text {
  tab.texts(css("#board .stamp.{class} .letter")).join("")
}

// This drags, as `tear` does. tearing_off.tests has the "Tear off" button.
pub fn tear_round_jam(tab: BrowserTab) { tear(tab, [(1, 3), (1, 2), (4, 2)]) }

// Once JAM is off, this parts LEMON from PEAR.
pub fn tear_round_lemon(tab: BrowserTab) { tear(tab, [(0, 1), (3, 1), (3, 2)]) }

pub fn remarks(tab: BrowserTab) -> List<Text> { tab.texts(css(".remark")) }

pub fn clear_morning(tab: BrowserTab) {
  tear_round_jam(tab)
  tear_round_lemon(tab)
  for seat in 0..3 { tab.click(css(".seat-{seat} .sell")) }
}

pub fn tear_along_red_line(tab: BrowserTab) {
  for at, point in points_of(tab, css(".red-line")) {
    tab.point_at(css("#board"), point.x, point.y)
    if at == 0 { tab.pointer_down() }
  }

  tab.pointer_up()
}

// Clears any sheet that isn't spoiled, by following the hints.
pub fn clear_by_hints(tab: BrowserTab) {
  while tab.is_enabled("Show a tear") {
    tab.click("Show a tear")
    tear_along_red_line(tab)
  }

  for seat in 0..tab.count(css(".customer")) {
    if tab.count(css(".seat-{seat}.served")) == 0 { tab.click(css(".seat-{seat} .sell")) }
  }
}

pub fn red_line(tab: BrowserTab) -> Text? {
  if tab.count(css(".red-line")) == 0 { none } else { tab.attribute(css(".red-line"), "points") }
}

// Returns the answer.
pub fn check_work(tab: BrowserTab) -> Text {
  tab.click("Check my work")
  advice(tab)
}

// Stamps are given by their top left corners.
pub fn tap_stamps(tab: BrowserTab, stamps: [(Int, Int)]) {
  for (x, y) in stamps { tap(tab, F64(x) + 0.5, F64(y) + 0.5) }
}

// Picks up a customer's pencil, and taps these stamps.
pub fn mark_for(tab: BrowserTab, seat: Int, stamps: [(Int, Int)]) {
  tab.click(css(".tray .seat-{seat}"))
  tap_stamps(tab, stamps)
}

pub fn receipt(tab: BrowserTab) -> List<Text> { tab.texts(css(".receipt li")) }

// This is spelled out, and not taken from saves.stet, since players' saves are already under it.
pub fn key_of(shift: Shift, date: Str = today) -> Text { "sheet/{date} {shift.name}" }

pub fn saved(tab: BrowserTab, shift: Shift, date: Str = today) -> Progress {
  text = tab.stored(:local, key_of(shift, date: date)) else panic("nothing is saved")
  json.try_decode<Progress>(text) else panic("the save is damaged")
}

// Saves a sheet as another tab would.
pub fn store_progress(tab: BrowserTab, shift: Shift, progress: Progress, date: Str = today) {
  tab.store(:local, key_of(shift, date: date), json.encode(progress))
}

// Copies another browser's morning into this tab's storage, without the tab hearing of it.
pub fn miss_the_save_of(tab: BrowserTab, other: BrowserTab) {
  tab.store(:local, key_of(:morning), other.stored(:local, key_of(:morning)), is_heard: false)
}

pub const not_saved = "Your play isn't being saved. This browser's storage is full, or turned off."
