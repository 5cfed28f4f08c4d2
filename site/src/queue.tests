import test_tabs { css, open_tab, wait }
import ./changes
import ./counter { Counter }
import ./helpers { puzzle_on }
import ./player {
  advice, clock_on, drag, letters, miss_the_save_of, open_sheet, point_at, remarks, sheet_letters,
  sold_letters, store_progress, take_fresh_sheet, tap, tear, tear_round_jam, tear_round_lemon,
  today,
}
import ./progress { Progress }
import ./prospects
import ./puzzle { Puzzle, Shift }

with test_tabs

test "each customer says what they want, and has a space for each stamp" {
  tab = open_tab("/")
  expect tab.texts(css(".customer h3")) == ["Mrs. Pemberly", "Dr. Okafor", "Miss Tanaka"]
  expect remarks(tab) == [3, 4, 5].map(length => "A word of {length} letters, please.")
  expect [0, 1, 2].map(seat => tab.count(css(".seat-{seat} .space"))) == [3, 4, 5]
  expect tab.is_visible("0 of 3 served")
}

test "a piece is sold by tapping it or by its customer's button, until the sheet is cleared" {
  tab = open_tab("/")
  tear_round_jam(tab)
  expect advice(tab) == "A piece spells JAM. Tap it to sell it."
    and letters(tab, "sellable") == "JMA"
  tap(tab, 2.5, 2.5)
  expect tab.is_visible("1 of 3 served") and advice(tab) == "9 stamps to go. Keep tearing."
  expect tab.texts(css(".customer.seat-0 .letter")) == ["J", "A", "M"]
  expect tab.texts(css(".shadow text")).sorted() == ["A", "J", "M"]

  tear_round_lemon(tab)
  expect tab.texts(css(".tag")) == ["Sell LEMON", "Sell PEAR"]
  tab.click(css(".seat-2 .sell"))
  tab.click(css(".seat-1 .sell"))
  expect sold_letters(tab) == "JAMPEARLEMON"
  expect advice(tab) == "Everyone is served, and not a stamp is left."
}

test "a listed word that isn't the issue's is accepted too" {
  tab = open_tab("/")
  tear(tab, [(1, 0), (1, 3)])
  tab.click(css(".sell"))
  expect sold_letters(tab) == "ALE"
  expect remarks(tab)[0] == "That will do nicely."
}

test "a tap on a piece's tag or near its perforations sells it, and doesn't start a tear" {
  tab = open_tab("/")
  tear_round_jam(tab)
  wait(1s)
  if each(true, false) { tab.click(css(".tag")) } else { tap(tab, 3.2, 2.25) }
  expect tab.is_visible("1 of 3 served")
}

test "a press that slides off a piece doesn't sell it, and a double tap sells it once" {
  tab = open_tab("/")
  tear_round_jam(tab)
  point_at(tab, 2.5, 2.5)
  tab.pointer_down()
  point_at(tab, 2.5, 0.5)
  tab.pointer_up()
  expect tab.is_visible("0 of 3 served")
  tap(tab, 2.5, 2.5)
  tap(tab, 2.5, 2.5)
  expect tab.is_visible("1 of 3 served")
}

// The words that the pieces on the counter could be sold as.
fn words_for_sale(counter: Counter, puzzle: Puzzle) -> List<Text> {
  counter.pieces.filter_map(piece => match prospects.of(piece, counter, puzzle.issue) {
    :sellable(word) => word
    else => none
  })
}

test "each piece that's for sale has a tag to tap, and a button for the keyboard" (
  shift: Shift,
  choices: [u8; 4],
) {
  set_time_limit(2m)
  puzzle = puzzle_on(today, shift)
  var counter = Counter(puzzle.sheet), played = Progress {}

  // Each tear makes another word, whether or not there are enough customers for them all.
  for choice in choices {
    count = words_for_sale(counter, puzzle).size
    tears = counter.pieces.flat_map(piece => piece.tears(2))
    from = choice * tears.size / 256
    path = (tears[from..].list() + tears[..from]).first_where(it => {
      counter.after(:tear(it)) is some(torn) and words_for_sale(torn, puzzle).size > count
    }) else break

    counter.tear(path)
    expect changes.apply(edit played, :play(:tear(path)), puzzle.sheet)
  }

  tab = open_tab("/")
  store_progress(tab, shift, played)
  tab.click(shift.title)
  labels = words_for_sale(counter, puzzle).map(word => "Sell {word}").sorted()
  expect tab.texts(css(".tag")).sorted() == labels
  expect tab.texts(css("button.sell")).sorted() == labels
}

test "a fresh sheet asks first if this one may still work, and then everyone queues again" {
  tab = open_tab("/")
  tear_round_jam(tab)
  tab.click(css(".sell"))
  tab.click("Fresh sheet")
  tab.click("Cancel")
  expect tab.is_visible("1 of 3 served")
  take_fresh_sheet(tab)
  expect tab.is_visible("0 of 3 served") and tab.count(css(".stamp.sold")) == 0
}

test "two tabs play the same sheet, and a sale in one ends a drag in the other" {
  (one, other) = (open_tab("/"), open_tab("/"))
  tear_round_jam(one)
  drag(other, [(0, 1), (3, 1), (3, 2)])
  one.click(css(".sell"))
  other.pointer_up()
  expect advice(other) == "9 stamps to go. Keep tearing."
  tear_round_lemon(other)
  expect one.texts(css(".tag")) == ["Sell LEMON", "Sell PEAR"]
}

test "a fresh sheet leaves alone what another tab played while the question was open" {
  (one, other) = (open_tab("/"), open_tab("/"))
  tear_round_jam(one)
  one.click("Fresh sheet")
  tear_round_lemon(other)
  served = each(0, 3)
  for seat in 0..served { other.click(css(".seat-{seat} .sell")) }
  one.click("Take one")
  for tab in [one, other] {
    expect tab.is_visible("{served} of 3 served") and tab.count(css(".tag")) == 3 - served
  }

  expect one.is_visible("This sheet has changed in another tab, so it's been kept.")
}

test "a tab that still shows a gray piece doesn't throw away the next attempt" {
  (tab, other) = (open_tab("/"), open_tab("/", browser: "other"))
  tear(tab, [(2, 0), (2, 3)])
  tear_round_jam(other)
  miss_the_save_of(tab, other)
  tab.click("Fresh sheet")
  expect tab.texts(css(".tag")) == ["Sell JAM"]
}

test "a word that was added to the list sells, on a sheet that's as it always was"
    with Clock = clock_on("2026-12-16") {
  set_time_limit(2m)
  tab = open_sheet(:evening)
  expect tab.is_visible("Dec 16, 2026")
  expect sheet_letters(tab) == "AROBWIFHWIDLEABCASONNADNCUERRD"
  tear(tab, [(4, 0), (4, 2), (5, 2), (5, 3), (6, 3)])
  expect tab.texts(css(".tag")) == ["Sell WILDS"]
}
