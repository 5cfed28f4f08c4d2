import test_tabs { BrowserTab, css, open_tab, role }
import ./player { advice, letters, sold_letters }

with test_tabs

fn press_all(tab: BrowserTab, keys: Str) {
  for key in keys.words() { tab.press(key) }
}

fn open_with_cursor() -> BrowserTab {
  tab = open_tab("/")
  tab.press_in(css("#board"), "down")
  tab
}

test "a whole sheet can be cleared from the keyboard" {
  tab = open_with_cursor()
  press_all(tab, "down down down enter up right right right")
  expect advice(tab) == "This makes a piece of 9 and JAM."
  press_all(tab, "enter left enter up left left left enter")
  for word in ["JAM", "PEAR", "LEMON"] { tab.press_in(role(:button, "Sell {word}"), "enter") }
  expect tab.is_visible("3 of 3 served") and tab.is_focused(css("#receipt"))
}

test "the cursor stays on the sheet, and says where it is" {
  tab = open_with_cursor()
  press_all(tab, "up right right right right right down")
  expect tab.texts(css("#whereabouts")) == ["4 across, 1 down, beside M, O"]
  expect tab.attribute(css(".cursor circle"), "cx") == "444"
  tab.press_in("Morning", "right")
  expect tab.count(css(".cursor")) == 0
}

test "Enter does nothing away from an edge, or before a tear has reached one" {
  tab = open_with_cursor()
  press_all(tab, "down enter")
  expect tab.count(css(".trace")) == 0
  press_all(tab, "up enter down enter")
  expect tab.count(css(".trace")) == 1 and tab.is_disabled("Fresh sheet")
  press_all(tab, "escape")
  expect tab.count(css(".trace")) == 0
}

test "P marks the stamp by the cursor, and rubs it out again" {
  tab = open_with_cursor()
  press_all(tab, "p down p")
  expect letters(tab, "marked") == "ER"
  press_all(tab, "p")
  expect letters(tab, "marked") == "E"
}

test "either of two words that one customer would buy can be sold from the keyboard" {
  tab = open_with_cursor()
  press_all(tab, "enter down down down enter up enter right right right enter")
  expect tab.texts(css(".tag")) == ["Sell ALE", "Sell JAM"]
  word = each("ALE", "JAM")
  tab.press_in(role(:button, "Sell {word}"), "enter")
  expect sold_letters(tab) == word
}
