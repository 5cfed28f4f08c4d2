// A press does just one thing, and only to what the player could see under it.
import test_tabs { BrowserTab, css, open_blank_tab, wait }
import ./player { on_board, receipt }

with test_tabs

fn open_phone() -> BrowserTab {
  tab = open_blank_tab()
  tab.add_touch_screen()
  tab.resize(390, 844)
  tab.visit("/")
  tab
}

// Drags a finger through these places, or taps if there's only one.
fn touch(tab: BrowserTab, places: [(F64, F64)]) {
  for at, (across, down) in places {
    (x, y) = on_board(across, down)
    if at == 0 {
      tab.finger_down(css("#board"), x, y)
    } else {
      tab.finger_move(css("#board"), x, y)
    }
  }

  tab.finger_up()
}

fn tear_by_touch(tab: BrowserTab, corners: [(Int, Int)]) {
  touch(tab, corners.map(((x, y)) => (F64(x), F64(y))))
}

fn open_sheet(tab: BrowserTab) -> Text { tab.texts(css("[role=tab][aria-selected=true]")).join("") }

fn leave_only_trowel() -> BrowserTab {
  tab = open_phone()
  tab.tap("Evening")
  tear_by_touch(tab, [(0, 3), (2, 3), (2, 1), (1, 1), (1, 0)])
  tear_by_touch(tab, [(5, 5), (5, 4), (1, 4), (1, 3)])
  tear_by_touch(tab, [(3, 4), (3, 0)])
  tear_by_touch(tab, [(3, 2), (4, 2), (4, 1), (6, 1)])
  tear_by_touch(tab, [(3, 3), (5, 3), (5, 1)])
  for label in tab.texts(css(".sell")) {
    if label != "Sell TROWEL" { tab.tap(css(".sell", text: label)) }
    wait(1s)
  }

  tab.scroll_by(css(".queue"), 0.0, -2000.0)
  tab
}

test "the tap that sells the last piece doesn't open the next sheet" {
  set_time_limit(2m)
  tab = leave_only_trowel()
  touch(tab, [(3.4, 4.8)])
  wait(1s)
  expect open_sheet(tab) == "Evening" and receipt(tab)[..2] == ["1 sheet", "0 hints"]
  tab.tap("Morning sheet")
  expect open_sheet(tab) == "Morning"
}

test "the tap that sells the last piece doesn't copy the result" {
  set_time_limit(2m)
  tab = leave_only_trowel()
  tab.set_clipboard("a shopping list")
  touch(tab, [(1.4, 4.8)])
  wait(1s)
  expect tab.is_visible("Everyone is served!") and tab.copied() == "a shopping list"
  tab.tap("Copy result")
  expect tab.copied()?.starts_with("Tear Along the Perforations, 2027-03-01") == true
}
