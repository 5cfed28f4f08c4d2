// Helpers for page tests. Places are in stamps from the sheet's top left.
import clock { FakeClock }
import test_tabs { BrowserTab, css }
import time

// A test's clock starts on March 1, 2027, when the morning's sheet has JAM, PEAR and LEMON:
//
//     L E N M
//     A R P O
//     E J M A

// It's much quicker to start on another day than to page back to it.
pub fn clock_on(date: Str) -> FakeClock {
  FakeClock { ms: time.parse("{date}T09:00:00Z")?.ms() else panic("that isn't a date") }
}

// A place on an untorn sheet, in the board's own units.
pub fn on_board(x: F64, y: F64) -> (F64, F64) { (44.0 + 100.0 * x, 44.0 + 120.0 * y) }

pub fn point_at(tab: BrowserTab, x: F64, y: F64) {
  (left, top) = on_board(x, y)
  tab.point_at(css("#board"), left, top)
}

pub fn tap(tab: BrowserTab, x: F64, y: F64) {
  point_at(tab, x, y)
  tab.pointer_down()
  tab.pointer_up()
}

// Drags through these corners, and doesn't let go.
pub fn drag(tab: BrowserTab, corners: [(Int, Int)]) {
  for at, (x, y) in corners {
    point_at(tab, F64(x), F64(y))
    if at == 0 { tab.pointer_down() }
  }
}

pub fn tear(tab: BrowserTab, corners: [(Int, Int)]) {
  drag(tab, corners)
  tab.pointer_up()
}

pub fn advice(tab: BrowserTab) -> Text { tab.texts(css(".blotter [role=status]")).join("") }

// The letters of the stamps that have this class, in reading order.
pub fn letters(tab: BrowserTab, class: Str) -> Text {
  tab.texts(css("#board .stamp.{class} .letter")).join("")
}

pub fn tear_off_jam(tab: BrowserTab) { tear(tab, [(1, 3), (1, 2), (4, 2)]) }

// Once JAM is off, this parts LEMON from PEAR.
pub fn tear_off_lemon(tab: BrowserTab) { tear(tab, [(0, 1), (3, 1), (3, 2)]) }

pub fn remarks(tab: BrowserTab) -> List<Text> { tab.texts(css(".remark")) }

pub fn clear_morning(tab: BrowserTab) {
  tear_off_jam(tab)
  tear_off_lemon(tab)
  for seat in 0..3 { tab.click(css(".seat-{seat} .sell")) }
}

// Clears any sheet that isn't spoiled, by following the hints.
pub fn clear_by_hints(tab: BrowserTab) {
  while tab.is_enabled("Show a tear") {
    tab.click("Show a tear")
    route = tab.attribute(css(".suggestion"), "points") else panic("no tear was shown")
    for at, point in route.words().list() {
      [x, y] = point.split(',').list().filter_map(it => it.to_float()) else panic("a bad point")
      tab.point_at(css("#board"), x, y)
      if at == 0 { tab.pointer_down() }
    }

    tab.pointer_up()
  }

  for seat in 0..tab.count(css(".customer")) {
    if tab.count(css(".seat-{seat}.served")) == 0 { tab.click(css(".seat-{seat} .sell")) }
  }
}

pub fn red_line(tab: BrowserTab) -> Text? {
  if tab.count(css(".suggestion")) == 0 {
    none
  } else {
    tab.attribute(css(".suggestion"), "points")
  }
}

// Returns the answer.
pub fn check_work(tab: BrowserTab) -> Text {
  tab.click("Check my work")
  advice(tab)
}

// Picks up a customer's pencil, and taps these stamps, which are given by their top left corners.
pub fn mark_for(tab: BrowserTab, seat: Int, stamps: [(Int, Int)]) {
  tab.click(css(".tray .seat-{seat}"))
  for (x, y) in stamps { tap(tab, F64(x) + 0.5, F64(y) + 0.5) }
}

pub fn receipt(tab: BrowserTab) -> List<Text> { tab.texts(css(".receipt li")) }
