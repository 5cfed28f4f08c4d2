// The hints as a whole, without a page.
import ./counter { Counter, Move }
import ./helpers { puzzle_on }
import ./progress { Progress, counter_after }
import ./puzzle { Puzzle, Shift }
import ./search { Choice }
import ./wishes { Wish }
import ./stamp_set
import ./way

data Play { puzzle: Puzzle, progress: Progress = Progress {} }

fn Play.counter(self) -> Counter { counter_after(@progress.moves, @puzzle.sheet) }

fn Play.wishes(self) -> List<Wish> { @progress.wishes_on(@counter(), @puzzle.answers) }

fn Play.choice(self) -> Choice? {
  search.choose(@puzzle, @counter(), @progress.marks, @wishes())
}

fn Play.make(edit self, move: Move) { expect @progress.apply(:play(move), @puzzle.sheet) }

// Makes each tear that's shown, and then sells each customer what they wish for.
fn Play.follow_hints(edit self) {
  loop {
    choice = @choice() else panic("the hints spoiled the sheet")
    expect @progress.apply(:show_tear(choice.way, @puzzle.answers), @puzzle.sheet)
    @make(:tear(choice.way.first_tear() else break))
  }

  // The wishes are all taken first, so no two may be for the same piece.
  wishes = @wishes()
  for customer in @counter().waiting() {
    stamp = stamp_set.cells_in(wishes[customer].stamps, @puzzle.sheet)[0]
    @make(:sell(customer, stamp, wishes[customer].word))
  }
}

test "following the shown tears clears the sheet, with its own words" {
  set_time_limit(2m)
  day = each(1..=20)
  var play = Play { puzzle: puzzle_on("2027-03-{day.zero_pad(2)}", each(Shift.all)) }
  play.follow_hints()
  expect play.counter().is_cleared()
  expect play.counter().sales.map(sale => sale.word)
    == play.puzzle.answers.map(answer => answer.word)
}

test "nobody hopes for a word that someone else has bought" {
  var play = Play { puzzle: puzzle_on("2027-03-01", :evening) }
  for corners in copy play.puzzle.tears { play.make(:tear(corners)) }

  // The last three customers all want six letters.
  [.., first, second, third] = copy play.puzzle.answers else panic("there are six")
  expect play.wishes()[3].word == first.word
  play.make(:sell(4, first.piece.cells[0], first.word))
  expect play.wishes()[3].word == second.word
  play.make(:sell(5, second.piece.cells[0], second.word))
  expect play.wishes()[3].word == third.word
}

// Makes one of the tears that keep every answer whole, or sells an answer to anyone who'd take it.
fn Play.stay_on_plan(edit self, choice: Int) {
  counter = @counter()
  tears = counter.pieces.flat_map(piece => piece.tears(@puzzle.sheet.max_turns))
  candidates = tears
      .filter(corners => @puzzle.answers.all(answer => not way.cuts(corners, answer.piece.cells)))
      .map(corners => Move.tear(corners))
    + counter.waiting().flat_map(customer => {
      @puzzle.answers.map(answer => Move.sell(customer, answer.piece.cells[0], answer.word))
    })

  legal = candidates.filter(move => counter.after(move) is not none)
  if not legal.is_empty() { @make(legal[choice % legal.size]) }
}

// The number of the answer that a customer hoped for, as earlier releases worked it out.
fn earlier_wish(customer: Int, puzzle: Puzzle, counter: Counter) -> Int {
  var wish = customer
  for _ in counter.sales {
    sale = counter.sales.first_where(it => it.word == puzzle.answers[wish].word) else break
    wish = sale.customer
  }

  wish
}

test "old clues show as they did, and the hints lead on from any good start, whoever has bought which word" (
  day: u8,
  shift: Shift,
  start: [u8; 10],
  asked: [u8; 6],
) {
  set_time_limit(2m)
  puzzle = puzzle_on("2027-{(3 + day / 28).zero_pad(2)}-{(1 + day % 28).zero_pad(2)}", shift)
  clues = puzzle.answers.flat_map(it => List.filled(asked[it.customer] % 4, it.customer))
  var play = Play { puzzle, progress: Progress { clues } }
  for choice in start[..puzzle.answers.size + day % 4] { play.stay_on_plan(choice) }

  for customer in play.counter().waiting() {
    (wish, earlier) = (play.wishes()[customer], earlier_wish(customer, puzzle, play.counter()))
    expect wish.word == puzzle.answers[earlier].word and Int(wish.told) == asked[earlier] % 4
  }

  expect play.progress.hint_count() == clues.size
  play.follow_hints()
  expect play.counter().is_cleared()
}
