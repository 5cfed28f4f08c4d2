import test_tabs { css, open_tab }

with test_tabs

// A test's clock starts on March 1, 2027.
test "the page opens on today's first sheet, and has a tab for each of the others" {
  tab = open_tab("/")
  expect tab.is_visible("March 1, 2027")
  expect tab.texts(css("#board .letter")).join("") == "LENMARPOEJMA"
  tab.click("Noon")
  expect tab.count(css("#board .letter")) == 20
  tab.click("Evening")
  expect tab.count(css("#board .letter")) == 30
}
