import test_tabs { BrowserTab, css, in_row, open_tab }
import ./helpers
import ./player {
  advice, check_work, clear_by_hints, clear_morning, clock_on, key_of, letters, mark_for,
  miss_the_save_of, open_sheet, pairs, receipt, red_line, remarks, saved, sheet_letters,
  sold_letters, take_fresh_sheet, tap, tear, tear_round_jam, tear_round_lemon,
}
import ./progress { counter_after }
import ./puzzle { Puzzle }

with test_tabs

test "a customer gives a first letter, then the word, and then marks its stamps" {
  tab = open_tab("/")
  tab.click("Ask Miss Tanaka for the first letter")
  expect tab.texts(css(".seat-2 .wish")) == ["L…"]
  tab.click("Ask Miss Tanaka for the word")
  expect tab.texts(css(".seat-2 .wish")) == ["LEMON"] and letters(tab, "marked") == ""
  tab.click("Ask Miss Tanaka for the stamps")
  expect letters(tab, "seat-2") == "LENMO" and remarks(tab)[2] == "LEMON would do!"
  expect tab.is_enabled("Ask Dr. Okafor for the first letter")
}

test "the shown tear is drawn on the sheet until the pieces change" {
  tab = open_tab("/")
  tab.click("Show a tear")
  expect red_line(tab) == "144,404 144,284 244,284 344,284 444,284"
  expect advice(tab) == "Try tearing along the red line." and tab.is_disabled("Show a tear")
  tear_round_jam(tab)
  expect tab.count(css(".suggestion")) == 0 and tab.is_enabled("Show a tear")
}

test "each sheet keeps its own red line through other sheets, other days and reloads" {
  set_time_limit(2m)
  morning = "144,404 144,284 244,284 344,284 444,284"
  noon = "344,524 344,404 344,284 244,284 244,164 244,44"
  tab = open_tab("/")
  tab.click("Show a tear")
  tab.click("Noon")
  expect red_line(tab) is none
  tab.click("Show a tear")
  expect red_line(tab) == noon
  tab.click("Morning")
  expect red_line(tab) == morning and tab.is_disabled("Show a tear")
  tab.click("Day before")
  expect red_line(tab) is none
  tab.click("Day after")
  expect red_line(tab) == morning and tab.is_disabled("Show a tear")
  tab.reload()
  expect red_line(tab) == morning and tab.is_disabled("Show a tear")
  tab.click("Noon")
  expect red_line(tab) == noon and tab.is_disabled("Show a tear")
  tab.click("Morning")
  clear_morning(tab)
  expect receipt(tab)[1] == "1 hint"
}

test "a red line that has been torn along doesn't come back on a fresh sheet" {
  tab = open_tab("/")
  tab.click("Show a tear")
  tear_round_jam(tab)
  take_fresh_sheet(tab)
  expect red_line(tab) is none and tab.is_enabled("Show a tear")
  tab.reload()
  expect red_line(tab) is none and tab.is_enabled("Show a tear")
}

test "a sale takes the red line away, and that same tear is free to see again" {
  set_time_limit(2m)
  tab = open_tab("/")
  tear_round_jam(tab)
  tab.click("Show a tear")
  line = red_line(tab)
  tab.click(css(".sell"))
  tab.reload()
  expect red_line(tab) is none
  tab.click("Show a tear")
  expect line is not none and red_line(tab) == line
  tear_round_lemon(tab)
  for seat in 1..3 { tab.click(css(".seat-{seat} .sell")) }
  expect receipt(tab)[1] == "1 hint"
}

test "a tab that has missed another's shown tear catches up, and doesn't pay for it again" {
  (tab, other) = (open_tab("/"), open_tab("/", browser: "other"))
  other.click("Show a tear")
  miss_the_save_of(tab, other)
  tab.click("Show a tear")
  key = key_of(:morning)
  expect red_line(tab) == red_line(other) and tab.stored(:local, key) == other.stored(:local, key)
}

test "a sheet whose moves no longer fit comes back without their red line" {
  tab = open_tab("/")
  tear_round_jam(tab)
  tab.click("Show a tear")
  key = key_of(:morning)
  tab.store(:local, key, tab.stored(:local, key)?.replace(`{"x":1,"y":3}`, `{"x":7,"y":3}`))
  expect tab.count(css(".tag")) == 0 and red_line(tab) is none and tab.is_enabled("Show a tear")
}

test "every hint gives the check's answer on a spoiled sheet, and that counts once" {
  set_time_limit(2m)
  spoiled = "Tear 1 spoiled this sheet."
  tab = open_tab("/")
  tear(tab, [(1, 0), (1, 3)])
  expect letters(tab, "useless") == "" and not tab.has_text(css("body"), "spoiled")
  tab.click("Fresh sheet")
  tab.click("Cancel")
  tab.click(css(".sell"))
  tab.click("Show a tear")
  expect advice(tab) == spoiled and tab.count(css(".suggestion")) == 0
  tap(tab, 1.5, 0.5)
  expect advice(tab) != spoiled
  for _ in 0..3 { tab.click("Ask Dr. Okafor for the first letter") }
  expect advice(tab) == spoiled and tab.is_focused(css("#advice"))
  expect tab.texts(css(".seat-1 .wish")) == [""] and letters(tab, "marked") == "E"
  expect check_work(tab) == spoiled
  tab.reload()
  expect not tab.has_text(css("body"), "spoiled") and check_work(tab) == spoiled
  tab.click("Fresh sheet")
  clear_morning(tab)
  expect receipt(tab)[..2] == ["2 sheets", "1 hint"]
}

test "a clue outlasts the tear that rules it out, until the next hint follows another way" {
  set_time_limit(2m)
  tab = open_sheet(:noon)
  for _ in 0..2 { tab.click(css(".seat-0 .clue button")) }
  tear(tab, [(0, 2), (1, 2), (1, 3), (5, 3)])
  tab.click(css(".seat-2 .sell", text: "Sell HEIFER"))
  expect tab.texts(css(".wish")) == ["FIRE", "", ""]
  tab.click(css(".seat-3 .clue button"))
  expect tab.texts(css(".wish")) == ["", "", "G…"]
  tab.click(css(".seat-0 .clue button"))
  expect tab.texts(css(".wish")) is ["C…" | "M…", "", "G…"]
  clear_by_hints(tab)
  expect sold_letters(tab) == "CLOTMINTHEIFERGLIDES"
  expect receipt(tab)[1] == "6 hints"
}

test "a customer whose word is sold to another takes over that buyer's, whatever was sold before"
    with Clock = clock_on("2027-01-05") {
  set_time_limit(2m)
  tab = open_sheet(:evening)
  tear(tab, [(1, 0), (1, 2), (2, 2), (2, 1), (6, 1)])
  tab.click(in_row("Mr. Haddad", "Sell FIERCE"))
  for name in ["Mrs. Pemberly", "Dr. Okafor"] {
    for clue in ["first letter", "word"] { tab.click("Ask {name} for the {clue}") }
  }

  okafors_clue = in_row("Dr. Okafor", css(".wish"))
  expect tab.texts(in_row("Mrs. Pemberly", css(".wish"))) == ["SIMMER"]
  expect tab.texts(okafors_clue) == ["FRIDGE"]
  tear(tab, [(1, 2), (1, 4), (2, 4), (2, 5)])
  tab.click(in_row("Mrs. Pemberly", "Sell FRIDGE"))
  expect tab.texts(okafors_clue) == ["SIMMER"]
  tab.reload()
  tab.click("Evening")
  expect tab.texts(okafors_clue) == ["SIMMER"]

  // The tears are made by hand, so that they're no hints.
  while next_good_tear(tab, helpers.puzzle_on("2027-01-05", :evening)) is some(corners) {
    tear(tab, pairs(corners))
  }

  clear_by_hints(tab)
  expect receipt(tab)[1] == "4 hints"
}

fn next_good_tear(tab: BrowserTab, puzzle: Puzzle) -> List<Corner>? {
  played = saved(tab, puzzle.shift, date: "{puzzle.date}")
  counter = counter_after(played.moves, puzzle.sheet)
  search.choose(puzzle, counter, [], played.wishes_on(counter, puzzle.answers))?.way.first_tear()
}

test "a clue that left with its customer, who bought another word, is free to hear again"
    with Clock = clock_on("2027-01-05") {
  set_time_limit(2m)
  tab = open_sheet(:evening)
  for clue in ["first letter", "word"] { tab.click("Ask Mr. Haddad for the {clue}") }
  expect tab.texts(in_row("Mr. Haddad", css(".wish"))) == ["FRIDGE"]
  tear(tab, [(1, 0), (1, 2), (2, 2), (2, 1), (6, 1)])
  tab.click(in_row("Mr. Haddad", "Sell FIERCE"))
  for clue in ["first letter", "word"] { tab.click("Ask Dr. Okafor for the {clue}") }
  expect tab.texts(in_row("Dr. Okafor", css(".wish"))) == ["FRIDGE"]
  expect saved(tab, :evening, date: "2027-01-05").hint_count() == 2
}

const omen = [(1, 0), (2, 0), (3, 0), (3, 1)]

test "hints follow a pencil plan that works, even if that withdraws a clue" {
  set_time_limit(2m)
  tab = open_tab("/")
  for _ in 0..2 { tab.click(css(".seat-2 .clue button")) }
  mark_for(tab, 1, omen)
  expect check_work(tab) == "This sheet can still be cleared. Your pencil plan works."
  expect tab.texts(css(".seat-2 .wish")) == ["LEMON"]
  tab.click(css(".seat-2 .clue button"))
  expect tab.texts(css(".seat-2 .wish")) == ["P…"]
  clear_by_hints(tab)
  expect sold_letters(tab) == "JAMOMENPALER"
}

test "a shown tear stays through a clue that it agrees with, and goes with one that it doesn't" {
  set_time_limit(2m)
  tab = open_tab("/")
  tear_round_jam(tab)
  tab.click("Show a tear")
  for _ in 0..3 { tab.click(css(".seat-2 .clue button")) }
  expect tab.count(css(".suggestion")) == 1 and tab.is_disabled("Show a tear")

  // These rub out four of LEMON's marks, and then mark those stamps for OMEN.
  mark_for(tab, 1, omen)
  mark_for(tab, 1, omen)
  tab.reload()
  expect tab.count(css(".suggestion")) == 1 and tab.is_enabled("Show a tear")
  expect letters(tab, "seat-2") == "L" and tab.texts(css(".seat-2 .wish")) == ["LEMON"]
  tab.click(css(".seat-1 .clue button"))
  expect tab.texts(css(".wish")) == ["O…", ""] and letters(tab, "marked") == "ENMO"
  expect tab.count(css(".suggestion")) == 0
  tab.reload()
  expect tab.count(css(".suggestion")) == 0
}

test "an earlier release's save opens with its clues and its count" {
  tab = open_tab("/")
  text = `{"moves":[],"marks":[],"clues":[2,2],"tears_shown":1,"sheets_spoiled":0}`
  tab.store(:local, key_of(:morning), text)
  tab.reload()
  expect tab.texts(css(".wish")) == ["", "", "LEMON"]
  tab.click("Ask Miss Tanaka for the stamps")
  expect letters(tab, "seat-2") == "LENMO"
  clear_morning(tab)
  expect receipt(tab)[1] == "4 hints"
}

test "a sheet with thousands of arrangements gives each kind of hint, and its own word"
    with Clock = clock_on("2027-01-23") {
  set_time_limit(2m)
  tab = open_sheet(:evening)
  expect sheet_letters(tab) == "ERAROTUDDROPRISARLCRAHTOSSELVE"
  expect check_work(tab) == "This sheet can still be cleared."
  for _ in 0..2 { tab.click(css(".seat-5 .clue button")) }
  expect tab.texts(css(".seat-5 .wish"))
    == [helpers.puzzle_on("2027-01-23", :evening).answers[5].word]
  tab.click("Show a tear")
  expect tab.count(css(".suggestion")) == 1
}
