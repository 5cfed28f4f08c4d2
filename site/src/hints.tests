// The hints as a whole, without a page.
import json
import random { Rng }
import ./changes { Change }
import ./check_answer
import ./counter { Counter, Move, Sale }
import ./grid { Cell }
import ./helpers { cell, path, puzzle_on }
import ./lots
import ./model
import ./outline
import ./pencil { Mark }
import ./prospects
import ./progress { Progress, counter_after }
import ./puzzle { Puzzle, Shift }
import ./search { Choice }
import ./wishes { Wish }
import ./stamp_set
import ./way { Way }

data Play { puzzle: Puzzle, progress: Progress = Progress {} }

fn Play.counter(self) -> Counter { counter_after(@progress.moves, @puzzle.sheet) }

fn Play.wishes(self) -> List<Wish> { @progress.wishes_on(@counter(), @puzzle.answers) }

fn Play.choice(self) -> Choice? {
  search.choose(@puzzle, @counter(), @progress.marks, @wishes())
}

fn Play.make(edit self, move: Move) {
  expect changes.apply(edit @progress, :play(move), @puzzle.sheet)
}

// Makes each tear that's shown, and then sells each customer what they wish for.
fn Play.follow_hints(edit self) {
  loop {
    choice = @choice() else panic("the hints spoiled the sheet")
    expect changes.apply(edit @progress, :show_tear(choice.way, @puzzle.answers), @puzzle.sheet)
    @make(:tear(choice.way.first_tear() else break))
  }

  // The wishes are all taken first, so no two may be for the same piece.
  wishes = @wishes()
  for customer in @counter().waiting() {
    stamp = stamp_set.cells_in(wishes[customer].stamps, @puzzle.sheet)[0]
    @make(:sell(customer, stamp, wishes[customer].word))
  }
}

test "following the shown tears clears the sheet, with its own words" {
  set_time_limit(2m)
  day = each(1..=20)
  var play = Play { puzzle: puzzle_on("2027-03-{day.zero_pad(2)}", each(Shift.all)) }
  play.follow_hints()
  expect play.counter().is_cleared()
  expect play.counter().sales.map(sale => sale.word)
    == play.puzzle.answers.map(answer => answer.word)
}

test "nobody hopes for a word that someone else has bought" {
  var play = Play { puzzle: puzzle_on("2027-03-01", :evening) }
  for corners in copy play.puzzle.tears { play.make(:tear(corners)) }

  // The last three customers all want six letters.
  [.., first, second, third] = copy play.puzzle.answers else panic("there are six")
  expect play.wishes()[3].word == first.word
  play.make(:sell(4, first.piece.cells[0], first.word))
  expect play.wishes()[3].word == second.word
  play.make(:sell(5, second.piece.cells[0], second.word))
  expect play.wishes()[3].word == third.word
}

// Makes one of the tears that keep every answer whole, or sells an answer to anyone who'd take it.
fn Play.keep_to_the_answers(edit self, choice: Int) {
  counter = @counter()
  tears = counter.pieces.flat_map(piece => piece.tears(@puzzle.sheet.max_turns))
  candidates = tears
      .filter(corners => @puzzle.answers.all(answer => not way.cuts(corners, answer.piece.cells)))
      .map(corners => Move.tear(corners))
    + counter.waiting().flat_map(customer => {
      @puzzle.answers.map(answer => Move.sell(customer, answer.piece.cells[0], answer.word))
    })

  legal = candidates.filter(move => counter.after(move) is not none)
  if not legal.is_empty() { @make(legal[choice % legal.size]) }
}

// The number of the answer that a customer hoped for, as earlier releases worked it out.
fn earlier_wish(customer: Int, puzzle: Puzzle, counter: Counter) -> Int {
  var wish = customer
  for _ in counter.sales {
    sale = counter.sales.first_where(it => it.word == puzzle.answers[wish].word) else break
    wish = sale.customer
  }

  wish
}

test "old clues show as they did, and the hints lead on from any good start, whoever has bought which word" (
  day: u8,
  shift: Shift,
  start: [u8; 10],
  asked: [u8; 6],
) {
  set_time_limit(2m)
  puzzle = puzzle_on("2027-{(3 + day / 28).zero_pad(2)}-{(1 + day % 28).zero_pad(2)}", shift)
  clues = puzzle.answers.flat_map(it => List.filled(asked[it.customer] % 4, it.customer))
  var play = Play { puzzle, progress: Progress { clues_paid_for: clues } }
  for choice in start[..puzzle.answers.size + day % 4] { play.keep_to_the_answers(choice) }

  for customer in play.counter().waiting() {
    (wish, earlier) = (play.wishes()[customer], earlier_wish(customer, puzzle, play.counter()))
    expect wish.word == puzzle.answers[earlier].word and Int(wish.told) == asked[earlier] % 4
  }

  expect play.progress.hint_count() == clues.size
  play.follow_hints()
  expect play.counter().is_cleared()
}

fn Play.change(edit self, change: Change) {
  _ = changes.apply(edit @progress, change, @puzzle.sheet)
}

// A tear of the chosen way, or one that tears off some other word.
fn Play.tear_something(edit self, edit rng: Rng) {
  if rng.below(2) == 0 and @choice()?.way.first_tear() is some(corners) {
    return @make(:tear(corners))
  }

  counter = @counter()
  found = lots.on(counter, @puzzle.issue).map(lot => lot.stamps)
  tears = counter.pieces.flat_map(piece => piece.tears(@puzzle.sheet.max_turns)).filter(corners => {
    counter.halves_after(corners) is some((half, _))
      and found.has(stamp_set.of(half.cells, counter.sheet))
  })

  if not tears.is_empty() { @make(:tear(tears[rng.below(tears.size)])) }
}

fn Play.sell_something(edit self, customer: Int) {
  for piece in @counter().pieces {
    word = prospects.best_word(@puzzle.sheet.letters_at(piece.cells), @puzzle.issue) else continue
    @change(:play(:sell(customer, piece.cells[0], word)))
  }
}

// Marks a word for the customer, in place of whatever they had.
fn Play.mark_something(edit self, customer: Int, edit rng: Rng) {
  counter = @counter()
  fitting =
    lots.on(counter, @puzzle.issue).filter(it => it.word.size == counter.sheet.orders[customer])
  if fitting.is_empty() { return }
  for stamp in pencil.stamps_for(@progress.marks, customer) { @change(:rub_out(stamp)) }
  for stamp in stamp_set.cells_in(fitting[rng.below(fitting.size)].stamps, counter.sheet) {
    @change(:mark(Mark { customer, stamp }, counter))
  }
}

// What each clue gives away, whoever holds it.
fn Play.clues(self) -> List<Text> {
  @wishes()
    .filter(wish => wish.told != :nothing)
    .map(wish => "{wish.told.name} {wish.word}")
    .sorted()
}

// Takes a clue. Every clue that's left on show has to be true of one way, and none that's true of
// it may go.
fn Play.ask(edit self, customer: Int, way: Way) {
  (before, count) = (@wishes(), @progress.hint_count())
  expect changes.apply(edit @progress, :ask(customer, way, @puzzle.answers), @puzzle.sheet)
  for waiting in @counter().waiting() {
    (earlier, wish, sale) = (before[waiting], @wishes()[waiting], way.sale_to(waiting))
    expect wish.word == sale.word and is_same_group(wish, sale, @puzzle)
    kept = if is_true_of(earlier, sale, @puzzle) { Int(earlier.told) } else { 0 }
    expect Int(wish.told) == if waiting == customer { min(kept + 1, 3) } else { kept }
    if waiting != customer { continue }

    // A clue that a sale put out of sight, and that still holds, isn't paid for again.
    out_of_sight = @counter().sales
      .filter(
        it => it.word.size == sale.word.size and not is_true_of(before[it.customer], it, @puzzle)
      )
      .map(it => before[it.customer])
    is_free = out_of_sight.any(it => Int(it.told) > kept and is_true_of(it, sale, @puzzle))
    expect @progress.hint_count() == count + if is_free { 0 } else { Int(wish.told) - kept }
    if kept >= 2 {
      expect pencil.stamps_for(@progress.marks, customer) == sale.piece.cells
    }
  }
}

fn is_true_of(clue: Wish, sale: Sale, puzzle: Puzzle) -> Bool {
  clue.told == :letter and clue.word[0] == sale.word[0]
    or clue.told == :word and clue.word == sale.word
    or clue.told == :stamps and is_same_group(clue, sale, puzzle)
}

fn is_same_group(wish: Wish, sale: Sale, puzzle: Puzzle) -> Bool {
  stamp_set.places_in(wish.stamps) == model.group_of(sale.piece.cells, puzzle.sheet)
}

test "in any play, clues agree and are only lost by asking, and the hints clear what isn't spoiled" (
  seed: u32,
) {
  set_time_limit(2m)
  var rng = random.new(seed)
  date = "2027-03-{(1 + rng.below(28)).zero_pad(2)}"
  var play = Play { puzzle: puzzle_on(date, Shift.all[rng.below(3)]) }
  for _ in 0..24 {
    waiting = play.counter().waiting()
    if waiting.is_empty() { break }
    (customer, clues) = (waiting[rng.below(waiting.size)], play.clues())
    match rng.below(10) {
      0..=1 => play.tear_something(edit rng)
      2..=3 => play.sell_something(customer)
      4 => play.mark_something(customer, edit rng)
      else => if play.choice() is some(choice) {
        play.ask(customer, choice.way)
        continue
      } else {
        expect check_answer.blame(play.puzzle, play.progress.moves) is :spoiled_by(_, _)
        play.change(:take_fresh_sheet(play.counter()))
      }
    }

    expect play.clues() == clues
    expect json.try_decode<Progress>(json.encode(play.progress)) == play.progress
  }

  if play.choice() is none { play.change(:take_fresh_sheet(play.counter())) }
  play.follow_hints()
  expect play.counter().is_cleared()
}

test "a clue passes to whoever is still waiting, off the sheet's own words too, and back on a fresh sheet" {
  var play = Play { puzzle: puzzle_on("2027-03-01", :noon) }
  play.make(:tear(path(0, 2, "RDRRRR")))
  play.ask(0, play.choice()?.way else panic("it can be cleared"))
  [told, untold, ..] = play.wishes() else panic("there are four")
  while play.choice()?.way.first_tear() is some(corners) { play.make(:tear(corners)) }

  play.make(:sell(0, stamp_set.cells_in(untold.stamps, play.puzzle.sheet)[0], untold.word))
  expect told.told == :letter and play.wishes()[1] == told
  play.change(:take_fresh_sheet(play.counter()))
  expect play.wishes()[0] == told
}

test "the same stamps again leave a check free to repeat, unless they put marks back" {
  var play = Play { puzzle: puzzle_on("2027-03-01", :morning) }
  way = play.choice()?.way else panic("it can be cleared")
  for customer in [0, 0, 0, 1, 1, 1] { play.ask(customer, way) }
  play.change(:check(play.counter(), false))
  play.ask(0, way)
  play.change(:check(play.counter(), false))
  expect play.progress.hint_count() == 7
  play.change(:rub_out(way.sale_to(0).piece.cells[0]))
  play.change(:check(play.counter(), false))
  play.ask(0, way)
  play.change(:check(play.counter(), false))
  expect play.progress.hint_count() == 9
}

// Shows a tear on a partly torn sheet, and shows one again after each sale that can be made.
fn expect_a_tear_stays_paid_for(seed: u32) {
  var rng = random.new(seed)
  date = "2027-03-{(1 + rng.below(28)).zero_pad(2)}"
  var play = Play { puzzle: puzzle_on(date, Shift.all[rng.below(3)]) }
  for _ in 0..=rng.below(3) { play.tear_something(edit rng) }
  way = play.choice()?.way else return
  if way.first_tear() is none { return }
  play.change(:show_tear(way, play.puzzle.answers))
  for customer in reverse play.counter().waiting() {
    sales = play.counter().sales.size
    play.sell_something(customer)
    if play.counter().sales.size == sales { continue }
    expect play.progress.red_line() is none
    next = play.choice()?.way else panic("a sale spoiled it")
    play.change(:show_tear(next, play.puzzle.answers))
    expect play.progress.red_line() == next.first_tear() and play.progress.hint_count() == 1
  }
}

test "whatever is sold after a tear is shown, seeing a tear again costs nothing" (seed: u32) {
  set_time_limit(2m)
  expect_a_tear_stays_paid_for(seed)
}

test "a tear is free after a sale even if that sale has the hints follow another way" {
  expect_a_tear_stays_paid_for(13517)
}

// Asks until every waiting customer has told their word. Returns the words that cost something.
fn Play.hear_every_word(edit self) -> List<Text> {
  var paid_for = List<Text>()
  loop {
    customer = @counter().waiting().first_where(it => @wishes()[it].told is :nothing | :letter)
      else return paid_for
    count = @progress.hint_count()
    @change(:ask(customer, @choice()?.way else panic("it can be cleared"), @puzzle.answers))
    if @progress.hint_count() > count { paid_for.push(@wishes()[customer].word) }
  }
}

// Sells a word that isn't one of the sheet's own, and that several would buy, if one tear can free
// any without spoiling the sheet.
fn Play.sell_another_word(edit self, edit rng: Rng) {
  (counter, issue) = (@counter(), @puzzle.issue)
  var found =
    lots.on(counter, issue).filter(lot => counter.sheet.orders.count(it => it == lot.word.size) > 1)
  rng.shuffle(edit found)
  for lot in found {
    if @puzzle.answers.any(answer => answer.word == lot.word) { continue }
    stamps = stamp_set.cells_in(lot.stamps, counter.sheet)
    corners = outline.tear_around(stamps, counter) else continue
    if not search.has_way(counter.after(:tear(corners)) else panic("it's legal"), issue) {
      continue
    }

    @make(:tear(corners))
    return @sell_to_anyone(stamps[0], lot.word, edit rng)
  }
}

fn Play.sell_to_anyone(edit self, stamp: Cell, word: Text, edit rng: Rng) {
  buyers = @counter().waiting().filter(it => @puzzle.sheet.orders[it] == word.size)
  @make(:sell(buyers[rng.below(buyers.size)], stamp, word))
}

fn Play.wished_words(self) -> List<Text> {
  @counter().waiting().map(it => @wishes()[it]).filter(it => it.told == :word).map(it => it.word)
}

test "whatever was sold before, the queue's clues are for just the words that are left" {
  set_time_limit(2m)
  day = each(1..=31)
  var rng = random.new(day * 4 + each(0..4))
  var play = Play { puzzle: puzzle_on("2027-01-{day.zero_pad(2)}", Shift.all[1 + rng.below(2)]) }
  play.sell_another_word(edit rng)
  _ = play.hear_every_word()
  var way = play.choice()?.way else panic("it can be cleared")
  var left = way.end.sales[way.start.sales.size..].list()

  // On a fresh sheet, whoever bought the other word comes back with a wish from before that.
  moves = play.progress.moves
  if rng.below(2) == 0 {
    play.change(:take_fresh_sheet(play.counter()))
    for move in moves {
      if move is :tear(_) { play.make(move) }
    }
  }

  for move in way.moves {
    if move is :tear(_) { play.make(move) }
  }

  rng.shuffle(edit left)
  while left.pop() is some(sale) {
    play.sell_to_anyone(sale.piece.cells[0], sale.word, edit rng)
    expect play.wished_words().sorted() == left.map(it => it.word).sorted()
  }
}

test "whatever is sold, no word that has been told is paid for again" {
  set_time_limit(2m)
  day = each(1..=31)
  var rng = random.new(day * 2 + each(0..2))
  var play = Play { puzzle: puzzle_on("2027-01-{day.zero_pad(2)}", Shift.all[1 + rng.below(2)]) }
  told = play.hear_every_word()
  play.sell_another_word(edit rng)

  // This withdraws the clues that the sale has ruled out.
  play.change(:show_tear(play.choice()?.way else panic("it can be cleared"), play.puzzle.answers))
  expect play.hear_every_word().filter(word => told.has(word)) == []
}

test "after a sale, another tear for a new pencil plan is a new hint" {
  var play = Play { puzzle: puzzle_on("2027-03-01", :morning) }
  play.make(:tear(path(1, 3, "URRR")))
  play.change(:show_tear(play.choice()?.way else panic("it can be cleared"), play.puzzle.answers))
  first = play.progress.red_line()
  play.sell_something(0)
  for stamp in [cell(1, 0), cell(2, 0), cell(3, 0), cell(3, 1)] {
    play.change(:mark(Mark { customer: 1, stamp }, play.counter()))
  }

  play.change(:show_tear(play.choice()?.way else panic("it can be cleared"), play.puzzle.answers))
  expect play.progress.red_line() != first and play.progress.hint_count() == 2
}
