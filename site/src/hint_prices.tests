import random
import ./helpers { cell, path, puzzle_on }
import ./pencil { Mark }
import ./play { Play }
import ./puzzle { Shift }

test "the same stamps again leave a check free to repeat, unless they put marks back" {
  var play = Play { puzzle: puzzle_on("2027-03-01", :morning) }
  way = play.way()
  for customer in [0, 0, 0, 1, 1, 1] { play.ask(customer, way) }
  play.change(:check(play.counter(), false))
  play.ask(0, way)
  play.change(:check(play.counter(), false))
  expect play.progress.hint_count() == 7
  play.change(:rub_out(way.sale_to(0).piece.cells[0]))
  play.change(:check(play.counter(), false))
  play.ask(0, way)
  play.change(:check(play.counter(), false))
  expect play.progress.hint_count() == 9
}

// Shows a tear on a partly torn sheet, and shows one again after each sale that can be made.
fn expect_a_tear_stays_paid_for(seed: u32) {
  var rng = random.new(seed)
  date = "2027-03-{(1 + rng.below(28)).zero_pad(2)}"
  var play = Play { puzzle: puzzle_on(date, Shift.all[rng.below(3)]) }
  for _ in 0..=rng.below(3) { play.tear_something(edit rng) }
  way = play.choice()?.way else return
  if way.first_tear() is none { return }
  play.change(:show_tear(way, play.puzzle.answers))
  for customer in reverse play.counter().waiting() {
    sales = play.counter().sales.size
    play.sell_something(customer)
    if play.counter().sales.size == sales { continue }
    expect play.progress.red_line() is none
    next = play.choice()?.way else panic("a sale spoiled it")
    play.change(:show_tear(next, play.puzzle.answers))
    expect play.progress.red_line() == next.first_tear() and play.progress.hint_count() == 1
  }
}

test "whatever is sold after a tear is shown, seeing a tear again costs nothing" (seed: u32) {
  set_time_limit(2m)
  expect_a_tear_stays_paid_for(seed)
}

test "a tear is free after a sale even if that sale has the hints follow another way" {
  expect_a_tear_stays_paid_for(13517)
}

test "after a sale, another tear for a new pencil plan is a new hint" {
  var play = Play { puzzle: puzzle_on("2027-03-01", :morning) }
  play.make(:tear(path(1, 3, "URRR")))
  play.show_tear()
  first = play.progress.red_line()
  play.sell_something(0)
  for stamp in [cell(1, 0), cell(2, 0), cell(3, 0), cell(3, 1)] {
    play.change(:mark(Mark { customer: 1, stamp }, play.counter()))
  }

  play.show_tear()
  expect play.progress.red_line() != first and play.progress.hint_count() == 2
}

test "whatever is sold, no word that has been told is paid for again" {
  set_time_limit(2m)
  day = each(1..=31)
  var rng = random.new(day * 2 + each(0..2))
  var play = Play { puzzle: puzzle_on("2027-01-{day.zero_pad(2)}", Shift.all[1 + rng.below(2)]) }
  told = play.hear_every_word()
  play.sell_another_word(edit rng)

  // This withdraws the clues that the sale has ruled out.
  play.show_tear()
  expect play.hear_every_word().filter(word => told.has(word)) == []
}
