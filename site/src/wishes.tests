import random
import ./helpers { path, puzzle_on }
import ./play { Play }
import ./puzzle { Shift }
import ./stamp_set

test "nobody hopes for a word that someone else has bought" {
  var play = Play { puzzle: puzzle_on("2027-03-01", :evening) }
  for corners in copy play.puzzle.tears { play.make(:tear(corners)) }

  // The last three customers all want six letters.
  [.., first, second, third] = copy play.puzzle.answers else panic("there are six")
  expect play.wishes()[3].word == first.word
  play.make(:sell(4, first.piece.cells[0], first.word))
  expect play.wishes()[3].word == second.word
  play.make(:sell(5, second.piece.cells[0], second.word))
  expect play.wishes()[3].word == third.word
}

test "a clue passes to whoever is still waiting, off the sheet's own words too, and back on a fresh sheet" {
  var play = Play { puzzle: puzzle_on("2027-03-01", :noon) }
  play.make(:tear(path(0, 2, "RDRRRR")))
  play.ask(0, play.way())
  [told, untold, ..] = play.wishes() else panic("there are four")
  while play.choice()?.way.first_tear() is some(corners) { play.make(:tear(corners)) }

  play.make(:sell(0, stamp_set.cells_in(untold.stamps, play.puzzle.sheet)[0], untold.word))
  expect told.told == :letter and play.wishes()[1] == told
  play.change(:take_fresh_sheet(play.counter()))
  expect play.wishes()[0] == told
}

fn Play.wished_words(self) -> List<Text> {
  @counter().waiting().map(it => @wishes()[it]).filter(it => it.told == :word).map(it => it.word)
}

test "whatever was sold before, the queue's clues are for just the words that are left" {
  set_time_limit(2m)
  day = each(1..=31)
  var rng = random.new(day * 4 + each(0..4))
  var play = Play { puzzle: puzzle_on("2027-01-{day.zero_pad(2)}", Shift.all[1 + rng.below(2)]) }
  play.sell_another_word(edit rng)
  _ = play.hear_every_word()
  var way = play.way()
  var left = way.end.sales[way.start.sales.size..].list()

  // On a fresh sheet, whoever bought the other word comes back with a wish from before that.
  moves = play.progress.moves
  if rng.below(2) == 0 {
    play.change(:take_fresh_sheet(play.counter()))
    for move in moves {
      if move is :tear(_) { play.make(move) }
    }
  }

  for move in way.moves {
    if move is :tear(_) { play.make(move) }
  }

  rng.shuffle(edit left)
  while left.pop() is some(sale) {
    play.sell_to_anyone(sale.piece.cells[0], sale.word, edit rng)
    expect play.wished_words().sorted() == left.map(it => it.word).sorted()
  }
}
