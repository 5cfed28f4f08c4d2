import test_tabs { css, open_tab }
import ./player { advice, letters, remarks, tap, tear, tear_off_jam }

with test_tabs

test "a customer gives a first letter, then the word, and then marks its stamps" {
  tab = open_tab("/")
  tab.click("Ask Miss Tanaka for the first letter")
  expect tab.texts(css(".seat-2 .wish")) == ["L…"]
  tab.click("Ask Miss Tanaka for the word")
  expect tab.texts(css(".seat-2 .wish")) == ["LEMON"] and letters(tab, "marked") == ""
  tab.click("Ask Miss Tanaka for the stamps")
  expect letters(tab, "seat-2") == "LENMO" and remarks(tab)[2] == "LEMON would do!"
  expect tab.is_enabled("Ask Dr. Okafor for the first letter")
}

test "the shown tear is drawn on the sheet until the pieces change" {
  tab = open_tab("/")
  tab.click("Show a tear")
  expect tab.attribute(css(".suggestion"), "points") == "144,404 144,284 244,284 344,284 444,284"
  expect advice(tab) == "Try tearing along the red line." and tab.is_disabled("Show a tear")
  tear_off_jam(tab)
  expect tab.count(css(".suggestion")) == 0 and tab.is_enabled("Show a tear")
}

test "asking for a tear says so if the sheet's own words have been broken up" {
  tab = open_tab("/")
  tear(tab, [(1, 0), (1, 3)])
  tab.click("Show a tear")
  expect advice(tab) == "You've left the sheet's own words. Find others, or take a fresh sheet."
}

test "no clue is given, or counted, to a word whose stamps are gone" {
  tab = open_tab("/")

  // PEAR loses its A and its E to ALE.
  tear(tab, [(1, 0), (1, 3)])
  tab.click(css(".sell"))
  tap(tab, 1.5, 0.5)
  for _ in 0..3 { tab.click(css(".seat-1 .clue button")) }
  expect tab.texts(css(".seat-1 .wish")) == [""] and letters(tab, "marked") == "E"
  expect tab.has_text(css("body"), "The stamps for Dr. Okafor's word have been parted or sold.")
  tab.click("Fresh sheet")
  tab.click("Take one")
  tab.click("Ask Dr. Okafor for the first letter")
  expect tab.texts(css(".seat-1 .wish")) == ["P…"]
}
