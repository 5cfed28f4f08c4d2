import test_tabs { css, open_tab }
import ./player { advice, letters, remarks, tear, tear_off_jam }

with test_tabs

test "a customer gives a first letter, then the word, and then marks its stamps" {
  tab = open_tab("/")
  tab.click("Ask Miss Tanaka for the first letter")
  expect tab.texts(css(".seat-2 .wish")) == ["L…"]
  tab.click("Ask Miss Tanaka for the word")
  expect tab.texts(css(".seat-2 .wish")) == ["LEMON"] and letters(tab, "marked") == ""
  tab.click("Ask Miss Tanaka for the stamps")
  expect letters(tab, "seat-2") == "LENMO" and remarks(tab)[2] == "LEMON would do!"
  expect tab.is_enabled("Ask Dr. Okafor for the first letter")
}

test "the shown tear is drawn on the sheet until the pieces change" {
  tab = open_tab("/")
  tab.click("Show a tear")
  expect tab.attribute(css(".suggestion"), "points") == "144,404 144,284 244,284 344,284 444,284"
  expect advice(tab) == "Try tearing along the red line." and tab.is_disabled("Show a tear")
  tear_off_jam(tab)
  expect tab.count(css(".suggestion")) == 0 and tab.is_enabled("Show a tear")
}

test "asking for a tear says so if the sheet's own words have been broken up" {
  tab = open_tab("/")
  tear(tab, [(1, 0), (1, 3)])
  tab.click("Show a tear")
  expect advice(tab) == "You've left the sheet's own words. Find others, or take a fresh sheet."
}
