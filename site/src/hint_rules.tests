import json
import random { Rng }
import ./check_answer
import ./counter { Counter, Move }
import ./helpers { puzzle_on }
import ./lots
import ./pencil { Mark }
import ./play { Play }
import ./progress { Progress }
import ./puzzle { Puzzle, Shift }
import ./stamp_set
import ./way

test "following the shown tears clears the sheet, with its own words" {
  set_time_limit(2m)
  day = each(1..=20)
  var play = Play { puzzle: puzzle_on("2027-03-{day.zero_pad(2)}", each(Shift.all)) }
  play.follow_hints()
  expect play.counter().is_cleared()
  expect play.counter().sales.map(sale => sale.word)
    == play.puzzle.answers.map(answer => answer.word)
}

// Makes one of the tears that keep every answer whole, or sells an answer to anyone who'd take it.
fn Play.keep_to_the_answers(edit self, choice: Int) {
  counter = @counter()
  tears = counter.pieces.flat_map(piece => piece.tears(@puzzle.sheet.max_turns))
  candidates = tears
      .filter(corners => @puzzle.answers.all(answer => not way.cuts(corners, answer.piece.cells)))
      .map(corners => Move.tear(corners))
    + counter.waiting().flat_map(customer => {
      @puzzle.answers.map(answer => Move.sell(customer, answer.piece.cells[0], answer.word))
    })

  legal = candidates.filter(move => counter.after(move) is not none)
  if not legal.is_empty() { @make(legal[choice % legal.size]) }
}

// The number of the answer that a customer hoped for, as earlier releases worked it out.
fn earlier_wish(customer: Int, puzzle: Puzzle, counter: Counter) -> Int {
  var wish = customer
  for _ in counter.sales {
    sale = counter.sales.first_where(it => it.word == puzzle.answers[wish].word) else break
    wish = sale.customer
  }

  wish
}

test "old clues show as they did, and the hints lead on from any good start, whoever has bought which word" (
  day: u8,
  shift: Shift,
  start: [u8; 10],
  asked: [u8; 6],
) {
  set_time_limit(2m)
  puzzle = puzzle_on("2027-{(3 + day / 28).zero_pad(2)}-{(1 + day % 28).zero_pad(2)}", shift)
  clues = puzzle.answers.flat_map(it => List.filled(asked[it.customer] % 4, it.customer))
  var play = Play { puzzle, progress: Progress { clues_paid_for: clues } }
  for choice in start[..puzzle.answers.size + day % 4] { play.keep_to_the_answers(choice) }

  for customer in play.counter().waiting() {
    (wish, earlier) = (play.wishes()[customer], earlier_wish(customer, puzzle, play.counter()))
    expect wish.word == puzzle.answers[earlier].word and Int(wish.told) == asked[earlier] % 4
  }

  expect play.progress.hint_count() == clues.size
  play.follow_hints()
  expect play.counter().is_cleared()
}

// Marks a word for the customer, in place of whatever they had.
fn Play.mark_something(edit self, customer: Int, edit rng: Rng) {
  counter = @counter()
  fitting =
    lots.on(counter, @puzzle.issue).filter(it => it.word.size == counter.sheet.orders[customer])
  if fitting.is_empty() { return }
  for stamp in pencil.stamps_for(@progress.marks, customer) { @change(:rub_out(stamp)) }
  for stamp in stamp_set.cells_in(fitting[rng.below(fitting.size)].stamps, counter.sheet) {
    @change(:mark(Mark { customer, stamp }, counter))
  }
}

// What each clue gives away, whoever holds it.
fn Play.clues(self) -> List<Text> {
  @wishes()
    .filter(wish => wish.told != :nothing)
    .map(wish => "{wish.told.name} {wish.word}")
    .sorted()
}

test "in any play, clues agree and are only lost by asking, and the hints clear what isn't spoiled" (
  seed: u32,
) {
  set_time_limit(2m)
  var rng = random.new(seed)
  date = "2027-03-{(1 + rng.below(28)).zero_pad(2)}"
  var play = Play { puzzle: puzzle_on(date, Shift.all[rng.below(3)]) }
  for _ in 0..24 {
    waiting = play.counter().waiting()
    if waiting.is_empty() { break }
    (customer, clues) = (waiting[rng.below(waiting.size)], play.clues())
    match rng.below(10) {
      0..=1 => play.tear_something(edit rng)
      2..=3 => play.sell_something(customer)
      4 => play.mark_something(customer, edit rng)
      else => if play.choice() is some(choice) {
        play.ask(customer, choice.way)
        continue
      } else {
        expect check_answer.blame(play.puzzle, play.progress.moves) is :spoiled_by(_, _)
        play.change(:take_fresh_sheet(play.counter()))
      }
    }

    expect play.clues() == clues
    expect json.try_decode<Progress>(json.encode(play.progress)) == play.progress
  }

  if play.choice() is none { play.change(:take_fresh_sheet(play.counter())) }
  play.follow_hints()
  expect play.counter().is_cleared()
}
