import random
import test_tabs { css, open_blank_tab, open_tab }
import ./piece { Piece }
import ./player {
  advice, drag, letters, on_board, pairs, point_at, sold_letters, tap, tear, tear_round_jam,
}

with test_tabs

const untorn = "Tear off stamps that make a word. Drag from a gold dot to another edge."

test "a drag shows what its tear would make, and only tears when it's let go" {
  tab = open_tab("/")
  drag(tab, [(1, 3), (1, 2), (4, 2)])
  expect advice(tab) == "This makes a piece of 9 and JAM."
  expect letters(tab, "lifted") == "JMA" and tab.is_visible("1 turn left")
  expect tab.attribute(css(".thread"), "points") == "144,404 144,284 244,284 344,284 444,284"
  expect tab.is_disabled("Fresh sheet")
  tab.pointer_up()
  expect tab.is_enabled("Fresh sheet") and tab.count(css(".thread")) == 0
}

test "a tear can be made by tapping its corners" {
  tab = open_tab("/")
  tap(tab, 1.0, 0.0)
  tap(tab, 1.0, 1.0)
  expect advice(tab) == "Follow the perforations until you come out at an edge."
  tap(tab, 0.0, 1.0)
  expect letters(tab, "useless") == "LENMARPOEJMA"
}

test "a tap that wobbles on the last dot still finishes the tear" {
  tab = open_tab("/")
  tap(tab, 1.0, 0.0)
  point_at(tab, 1.0, 3.0)
  tab.pointer_down()
  point_at(tab, 1.1, 2.8)
  tab.pointer_up()
  expect advice(tab) == "A piece spells ALE. Tap it to sell it."
}

test "a drag can sweep in from off the sheet" {
  tab = open_tab("/")
  point_at(tab, 0.5, -0.3)
  tab.pointer_down()
  point_at(tab, 0.9, -0.1)
  point_at(tab, 1.0, 3.2)
  expect advice(tab) == "This makes ALE and a piece of 9."
}

test "a turn too many is refused" {
  tab = open_tab("/")
  tear(tab, [(1, 0), (1, 1), (2, 1), (2, 2), (4, 2)])
  expect advice(tab) == "That's a turn too many. Go straight on, or back up."
  expect tab.is_visible("0 turns left") and tab.is_disabled("Fresh sheet")
}

test "Escape, or another sheet, drops a drag without tearing" {
  tab = open_tab("/")
  drag(tab, [(1, 0), (1, 3)])
  if each(true, false) { tab.press("escape") } else { tab.press_in("Morning", "right") }
  tab.pointer_up()
  expect advice(tab) == untorn and tab.is_disabled("Fresh sheet")
  tab.click("Morning")
  expect tab.is_disabled("Fresh sheet")
}

test "a tear that's dragged back to its dot is forgotten, so a tap opposite doesn't finish it" {
  tab = open_tab("/")
  tear(tab, [(1, 0), (1, 3), (1, 0)])
  expect advice(tab) == untorn
  tap(tab, 1.0, 3.0)
  expect tab.is_disabled("Fresh sheet")
}

test "a stray tap on one dot doesn't bend a drag from the dot opposite" {
  tab = open_tab("/")
  tap(tab, 1.0, 0.0)
  tear(tab, [(1, 3), (1, 2), (4, 2)])
  expect advice(tab) == "A piece spells JAM. Tap it to sell it."
}

// One tab serves for all the cases, since Chromium is slow to start.
test "a drag from a dot traces its own tear, whatever was left unfinished before it" {
  set_time_limit(3m)
  tab = open_tab("/")
  tears = Piece.whole(4, 3).tears(2)
  var rng = random.new(1)
  for round in 0..16 {
    abandoned = tears[rng.below(tears.size)]
    tear(tab, pairs(abandoned[..1 + rng.below(abandoned.size - 1)]))

    // Every other drag starts where the abandoned tear would have come out.
    choices = tears.filter(path => round % 2 == 0 or path.first() == abandoned.last())
    wanted = pairs(choices[rng.below(choices.size)])
    drag(tab, wanted)
    points = wanted.map(((x, y)) => on_board(F64(x), F64(y))).map(((x, y)) => "{x},{y}")
    expect tab.attribute(css(".thread"), "points") == points.join(" ")
    tab.press("escape")
    tab.pointer_up()
  }
}

test "a tap in the middle of a stamp drops an unfinished tear" {
  tab = open_tab("/")
  tear(tab, [(1, 0), (1, 2)])
  tap(tab, 0.5, 2.5)
  expect advice(tab) == untorn and tab.is_disabled("Fresh sheet")
}

test "a second finger can't finish a tear, and an interrupted touch tears nothing" {
  tab = open_blank_tab()
  tab.add_touch_screen()
  tab.visit("/")
  (x, top) = on_board(1.0, 0.0)
  (_, bottom) = on_board(1.0, 3.0)
  tab.finger_down(css("#board"), x, top)
  tab.finger_move(css("#board"), x, bottom)
  tab.finger_down(css("#board"), x * 2.0, top, finger: 2)
  tab.finger_up(finger: 2)
  expect advice(tab) == "This makes ALE and a piece of 9."
  tab.cancel_touch()
  expect advice(tab) == untorn and tab.is_disabled("Fresh sheet")
}

test "a bad tear outlasts a reload, and a fresh sheet is the way out" {
  tab = open_tab("/")
  tear(tab, [(2, 0), (2, 3)])
  tab.reload()
  expect advice(tab)
    == "A gray piece would leave stamps over. Take a fresh sheet to serve everyone."
  tab.click("Fresh sheet")
  expect advice(tab) == untorn and letters(tab, "useless") == ""
}

test "a tear may come out on the side that it went in, and the manual says so" {
  tab = open_tab("/")
  drag(tab, [(1, 0), (1, 1), (3, 1), (3, 0)])
  expect letters(tab, "lifted") == "EN"
  tab.pointer_up()
  expect letters(tab, "useless") == "LENMARPOEJMA" and tab.is_enabled("Fresh sheet")
  tab.click("How to play")
  expect tab.has_text(css(".booklet"), "it may come out on the side that it went in")
}

test "a tap on a piece that's for sale only drops an unfinished tear, but one on its tag sells too" {
  set_time_limit(2m)
  tab = open_tab("/")
  tear_round_jam(tab)
  tap(tab, 0.0, 1.0)
  expect tab.count(css(".trace")) == 1
  tap(tab, 1.55, 2.4)
  expect tab.count(css(".trace")) == 0 and tab.is_visible("0 of 3 served")
  tap(tab, 0.0, 1.0)
  expect tab.count(css(".trace")) == 1
  tab.click(css(".tag", text: "Sell JAM"))
  expect tab.count(css(".trace")) == 0 and sold_letters(tab) == "JAM"
}

test "a drag says when the pieces that it would make are useless" {
  tab = open_tab("/")
  drag(tab, [(0, 1), (1, 1), (1, 0)])
  expect advice(tab) == "This makes a useless piece of 1 and a useless piece of 11."
}
