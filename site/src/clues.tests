// The customers' light bulbs and their clues, on the page.
import test_tabs { BrowserTab, css, in_row, open_tab }
import ./grid { Corner }
import ./helpers
import ./player {
  check_work, clear_by_hints, clear_morning, clock_on, key_of, letters, mark_for, open_sheet, pairs,
  receipt, remarks, saved, sheet_letters, sold_letters, tear,
}
import ./progress { counter_after }
import ./puzzle { Puzzle }
import ./search

with test_tabs

test "a customer gives a first letter, then the word, and then marks its stamps" {
  tab = open_tab("/")
  tab.click("Ask Miss Tanaka for the first letter")
  expect tab.texts(css(".seat-2 .wish")) == ["L…"]
  tab.click("Ask Miss Tanaka for the word")
  expect tab.texts(css(".seat-2 .wish")) == ["LEMON"] and letters(tab, "marked") == ""
  tab.click("Ask Miss Tanaka for the stamps")
  expect letters(tab, "seat-2") == "LENMO" and remarks(tab)[2] == "LEMON would do!"
  expect tab.is_enabled("Ask Dr. Okafor for the first letter")
}

test "a clue outlasts the tear that rules it out, until the next hint follows another way" {
  set_time_limit(2m)
  tab = open_sheet(:noon)
  for _ in 0..2 { tab.click(css(".seat-0 .clue button")) }
  tear(tab, [(0, 2), (1, 2), (1, 3), (5, 3)])
  tab.click(css(".seat-2 .sell", text: "Sell HEIFER"))
  expect tab.texts(css(".wish")) == ["FIRE", "", ""]
  tab.click(css(".seat-3 .clue button"))
  expect tab.texts(css(".wish")) == ["", "", "G…"]
  tab.click(css(".seat-0 .clue button"))
  expect tab.texts(css(".wish")) is ["C…" | "M…", "", "G…"]
  clear_by_hints(tab)
  expect sold_letters(tab) == "CLOTMINTHEIFERGLIDES"
  expect receipt(tab)[1] == "6 hints"
}

test "a customer whose word is sold to another takes over that buyer's, whatever was sold before"
    with Clock = clock_on("2027-01-05") {
  set_time_limit(2m)
  tab = open_sheet(:evening)
  tear(tab, [(1, 0), (1, 2), (2, 2), (2, 1), (6, 1)])
  tab.click(in_row("Mr. Haddad", "Sell FIERCE"))
  for name in ["Mrs. Pemberly", "Dr. Okafor"] {
    for clue in ["first letter", "word"] { tab.click("Ask {name} for the {clue}") }
  }

  okafors_clue = in_row("Dr. Okafor", css(".wish"))
  expect tab.texts(in_row("Mrs. Pemberly", css(".wish"))) == ["SIMMER"]
  expect tab.texts(okafors_clue) == ["FRIDGE"]
  tear(tab, [(1, 2), (1, 4), (2, 4), (2, 5)])
  tab.click(in_row("Mrs. Pemberly", "Sell FRIDGE"))
  expect tab.texts(okafors_clue) == ["SIMMER"]
  tab.reload()
  tab.click("Evening")
  expect tab.texts(okafors_clue) == ["SIMMER"]

  // The tears are made by hand, so that they're no hints.
  while next_good_tear(tab, helpers.puzzle_on("2027-01-05", :evening)) is some(corners) {
    tear(tab, pairs(corners))
  }

  clear_by_hints(tab)
  expect receipt(tab)[1] == "4 hints"
}

fn next_good_tear(tab: BrowserTab, puzzle: Puzzle) -> List<Corner>? {
  played = saved(tab, puzzle.shift, date: "{puzzle.date}")
  counter = counter_after(played.moves, puzzle.sheet)
  search.choose(puzzle, counter, [], played.wishes_on(counter, puzzle.answers))?.way.first_tear()
}

test "a clue that left with its customer, who bought another word, is free to hear again"
    with Clock = clock_on("2027-01-05") {
  set_time_limit(2m)
  tab = open_sheet(:evening)
  for clue in ["first letter", "word"] { tab.click("Ask Mr. Haddad for the {clue}") }
  expect tab.texts(in_row("Mr. Haddad", css(".wish"))) == ["FRIDGE"]
  tear(tab, [(1, 0), (1, 2), (2, 2), (2, 1), (6, 1)])
  tab.click(in_row("Mr. Haddad", "Sell FIERCE"))
  for clue in ["first letter", "word"] { tab.click("Ask Dr. Okafor for the {clue}") }
  expect tab.texts(in_row("Dr. Okafor", css(".wish"))) == ["FRIDGE"]
  expect saved(tab, :evening, date: "2027-01-05").hint_count() == 2
}

test "hints follow a pencil plan that works, even if that withdraws a clue" {
  set_time_limit(2m)
  tab = open_tab("/")
  for _ in 0..2 { tab.click(css(".seat-2 .clue button")) }
  mark_for(tab, 1, [(1, 0), (2, 0), (3, 0), (3, 1)])
  expect check_work(tab) == "This sheet can still be cleared. Your pencil plan works."
  expect tab.texts(css(".seat-2 .wish")) == ["LEMON"]
  tab.click(css(".seat-2 .clue button"))
  expect tab.texts(css(".seat-2 .wish")) == ["P…"]
  clear_by_hints(tab)
  expect sold_letters(tab) == "JAMOMENPALER"
}

test "an earlier release's save opens with its clues and its count" {
  tab = open_tab("/")
  text = `{"moves":[],"marks":[],"clues":[2,2],"tears_shown":1,"sheets_spoiled":0}`
  tab.store(:local, key_of(:morning), text)
  tab.reload()
  expect tab.texts(css(".wish")) == ["", "", "LEMON"]
  tab.click("Ask Miss Tanaka for the stamps")
  expect letters(tab, "seat-2") == "LENMO"
  clear_morning(tab)
  expect receipt(tab)[1] == "4 hints"
}

test "a sheet with thousands of arrangements gives each kind of hint, and its own word"
    with Clock = clock_on("2027-01-23") {
  set_time_limit(2m)
  tab = open_sheet(:evening)
  expect sheet_letters(tab) == "ERAROTUDDROPRISARLCRAHTOSSELVE"
  expect check_work(tab) == "This sheet can still be cleared."
  for _ in 0..2 { tab.click(css(".seat-5 .clue button")) }
  expect tab.texts(css(".seat-5 .wish"))
    == [helpers.puzzle_on("2027-01-23", :evening).answers[5].word]
  tab.click("Show a tear")
  expect tab.count(css(".red-line")) == 1
}

test "a save whose wishes don't fit the queue goes by the clues that were paid for" {
  tab = open_tab("/")
  wish = `{"word":"ALE","stamps":273,"told":"word"}`
  wishes = List.filled(each(1, 4), wish).join(",")
  tab.store(:local, key_of(:morning), "\{\"clues\":[1],\"wishes\":[{wishes}]}")
  expect tab.texts(css(".wish")) == ["", "P…", ""]
}
