import test_tabs { BrowserTab, css, open_tab, role }
import ./player { advice, letters, open_sheet, points_of, sold_letters }

with test_tabs

fn press_all(tab: BrowserTab, keys: Str) {
  for key in keys.words() { tab.press(key) }
}

fn open_with_cursor() -> BrowserTab {
  tab = open_tab("/")
  tab.press_in(css("#board"), "down")
  tab
}

test "a whole sheet can be cleared from the keyboard" {
  tab = open_with_cursor()
  press_all(tab, "down down down enter up right right right")
  expect advice(tab) == "This makes a piece of 9 and JAM."
  press_all(tab, "enter left enter up left left left enter")
  for word in ["JAM", "PEAR", "LEMON"] { tab.press_in(role(:button, "Sell {word}"), "enter") }
  expect tab.is_visible("3 of 3 served") and tab.is_focused(css("#receipt"))
}

test "the cursor stays on the sheet, and says where it is" {
  tab = open_with_cursor()
  press_all(tab, "up right right right right right down")
  expect tab.texts(css("#whereabouts")) == ["4 across, 1 down, beside M, O"]
  expect tab.attribute(css(".cursor circle"), "cx") == "444"
  tab.press_in("Morning", "right")
  expect tab.count(css(".cursor")) == 0
}

test "Enter does nothing away from an edge, or before a tear has reached one" {
  tab = open_with_cursor()
  press_all(tab, "down enter")
  expect tab.count(css(".trace")) == 0
  press_all(tab, "up enter down enter")
  expect tab.count(css(".trace")) == 1 and tab.is_disabled("Fresh sheet")
  press_all(tab, "escape")
  expect tab.count(css(".trace")) == 0
}

test "P marks the stamp by the cursor, and rubs it out again" {
  tab = open_with_cursor()
  press_all(tab, "p down p")
  expect letters(tab, "marked") == "ER"
  press_all(tab, "p")
  expect letters(tab, "marked") == "E"
}

test "either of two words that one customer would buy can be sold from the keyboard" {
  tab = open_with_cursor()
  press_all(tab, "enter down down down enter up enter right right right enter")
  expect tab.texts(css(".tag")) == ["Sell ALE", "Sell JAM"]
  word = each("ALE", "JAM")
  tab.press_in(role(:button, "Sell {word}"), "enter")
  expect sold_letters(tab) == word
}

test "Space tears as Enter does, Ctrl+P marks nothing, and only a left click sells" {
  tab = open_with_cursor()
  expect tab.texts(css("#whereabouts")) == ["1 across, 0 down, beside L, E"]
  press_all(tab, "ctrl+p")
  expect letters(tab, "marked") == ""
  press_all(tab, "space down down down space")
  tag = css(".tag", text: "Sell ALE")
  tab.right_click(tag)
  expect tab.is_visible("0 of 3 served")
  tab.click(tag)
  expect sold_letters(tab) == "ALE"
}

test "a tear can't run into itself, and Enter then leaves it unfinished" {
  tab = open_sheet(:evening)
  tab.focus(css("#board"))
  press_all(tab, "down enter down down right up left")
  expect advice(tab) == "A tear can't run into itself."
  traced = points_of(tab, css(".thread"))
  press_all(tab, "enter")
  expect tab.is_disabled("Fresh sheet")
  expect traced.size == 5 and points_of(tab, css(".thread")) == traced
}
