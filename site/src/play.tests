// Helpers that play a sheet and take its hints, without a page.
import random { Rng }
import ./changes { Change }
import ./counter { Counter, Move, Sale }
import ./grid { Cell }
import ./lots
import ./model
import ./outline
import ./pencil
import ./prospects
import ./progress { Progress, counter_after }
import ./puzzle { Puzzle }
import ./search { Choice }
import ./wishes { Wish }
import ./stamp_set
import ./way { Way }

pub data Play { puzzle: Puzzle, progress: Progress = Progress {} }

pub fn Play.counter(self) -> Counter { counter_after(@progress.moves, @puzzle.sheet) }

pub fn Play.wishes(self) -> List<Wish> { @progress.wishes_on(@counter(), @puzzle.answers) }

pub fn Play.choice(self) -> Choice? {
  search.choose(@puzzle, @counter(), @progress.marks, @wishes())
}

pub fn Play.way(self) -> Way { @choice()?.way else panic("it can be cleared") }

pub fn Play.make(edit self, move: Move) {
  expect changes.apply(edit @progress, :play(move), @puzzle.sheet)
}

pub fn Play.change(edit self, change: Change) {
  _ = changes.apply(edit @progress, change, @puzzle.sheet)
}

pub fn Play.show_tear(edit self) { @change(:show_tear(@way(), @puzzle.answers)) }

// Makes each tear that's shown, and then sells each customer what they wish for.
pub fn Play.follow_hints(edit self) {
  loop {
    choice = @choice() else panic("the hints spoiled the sheet")
    expect changes.apply(edit @progress, :show_tear(choice.way, @puzzle.answers), @puzzle.sheet)
    @make(:tear(choice.way.first_tear() else break))
  }

  // The wishes are all taken first, so no two may be for the same piece.
  wishes = @wishes()
  for customer in @counter().waiting() {
    stamp = stamp_set.cells_in(wishes[customer].stamps, @puzzle.sheet)[0]
    @make(:sell(customer, stamp, wishes[customer].word))
  }
}

// A tear of the chosen way, or one that tears off some other word.
pub fn Play.tear_something(edit self, edit rng: Rng) {
  if rng.below(2) == 0 and @choice()?.way.first_tear() is some(corners) {
    return @make(:tear(corners))
  }

  counter = @counter()
  found = lots.on(counter, @puzzle.issue).map(lot => lot.stamps)
  tears = counter.pieces.flat_map(piece => piece.tears(@puzzle.sheet.max_turns)).filter(corners => {
    counter.halves_after(corners) is some((half, _))
      and found.has(stamp_set.of(half.cells, counter.sheet))
  })

  if not tears.is_empty() { @make(:tear(tears[rng.below(tears.size)])) }
}

pub fn Play.sell_something(edit self, customer: Int) {
  for piece in @counter().pieces {
    word = prospects.best_word(@puzzle.sheet.letters_at(piece.cells), @puzzle.issue) else continue
    @change(:play(:sell(customer, piece.cells[0], word)))
  }
}

// Takes a clue. Every clue that's left on show has to be true of one way, and none that's true of
// it may go.
pub fn Play.ask(edit self, customer: Int, way: Way) {
  (before, count) = (@wishes(), @progress.hint_count())
  expect changes.apply(edit @progress, :ask(customer, way, @puzzle.answers), @puzzle.sheet)
  for waiting in @counter().waiting() {
    (earlier, wish, sale) = (before[waiting], @wishes()[waiting], way.sale_to(waiting))
    expect wish.word == sale.word and is_same_group(wish, sale, @puzzle)
    kept = if is_true_of(earlier, sale, @puzzle) { Int(earlier.told) } else { 0 }
    expect Int(wish.told) == if waiting == customer { min(kept + 1, 3) } else { kept }
    if waiting != customer { continue }

    // A clue that a sale put out of sight, and that still holds, isn't paid for again.
    out_of_sight = @counter().sales
      .filter(
        it => it.word.size == sale.word.size and not is_true_of(before[it.customer], it, @puzzle)
      )
      .map(it => before[it.customer])
    is_free = out_of_sight.any(it => Int(it.told) > kept and is_true_of(it, sale, @puzzle))
    expect @progress.hint_count() == count + if is_free { 0 } else { Int(wish.told) - kept }
    if kept >= 2 {
      expect pencil.stamps_for(@progress.marks, customer) == sale.piece.cells
    }
  }
}

fn is_true_of(clue: Wish, sale: Sale, puzzle: Puzzle) -> Bool {
  clue.told == :letter and clue.word[0] == sale.word[0]
    or clue.told == :word and clue.word == sale.word
    or clue.told == :stamps and is_same_group(clue, sale, puzzle)
}

fn is_same_group(wish: Wish, sale: Sale, puzzle: Puzzle) -> Bool {
  stamp_set.places_in(wish.stamps) == model.group_of(sale.piece.cells, puzzle.sheet)
}

// Asks until every waiting customer has told their word. Returns the words that cost something.
pub fn Play.hear_every_word(edit self) -> List<Text> {
  var paid_for = List<Text>()
  loop {
    customer = @counter().waiting().first_where(it => @wishes()[it].told is :nothing | :letter)
      else return paid_for
    count = @progress.hint_count()
    @change(:ask(customer, @way(), @puzzle.answers))
    if @progress.hint_count() > count { paid_for.push(@wishes()[customer].word) }
  }
}

// Sells a word that isn't one of the sheet's own, and that several would buy, if one tear can free
// any without spoiling the sheet.
pub fn Play.sell_another_word(edit self, edit rng: Rng) {
  (counter, issue) = (@counter(), @puzzle.issue)
  var found =
    lots.on(counter, issue).filter(lot => counter.sheet.orders.count(it => it == lot.word.size) > 1)
  rng.shuffle(edit found)
  for lot in found {
    if @puzzle.answers.any(answer => answer.word == lot.word) { continue }
    stamps = stamp_set.cells_in(lot.stamps, counter.sheet)
    corners = outline.tear_around(stamps, counter) else continue
    if not search.has_way(counter.after(:tear(corners)) else panic("it's legal"), issue) {
      continue
    }

    @make(:tear(corners))
    return @sell_to_anyone(stamps[0], lot.word, edit rng)
  }
}

pub fn Play.sell_to_anyone(edit self, stamp: Cell, word: Text, edit rng: Rng) {
  buyers = @counter().waiting().filter(it => @puzzle.sheet.orders[it] == word.size)
  @make(:sell(buyers[rng.below(buyers.size)], stamp, word))
}
