// The sheet that's being played, and all that the player has done to it.
import locale
import storage
import time { Date }
import ./counter { Move }
import ./grid { Cell, Corner }
import ./layout { Layout }
import ./progress { Progress, counter_after }
import ./prospects { Offer }
import ./puzzle { Puzzle, Shift }

pub var date = local_today()
pub var shift = Shift.morning

live saved = storage.slot("sheet/{@date}/{@shift.name}", Progress {})

pub live puzzle = Puzzle.daily(@date, @shift)
pub live progress = @saved.value
pub live moves = @progress.moves
pub live counter = counter_after(@moves, @puzzle.sheet)
pub live layout = Layout(@counter)

// There's one for each of the counter's pieces.
pub live prospects = @counter.pieces.map(piece => prospects.of(piece, @counter, @puzzle.issue))
pub live offers = prospects.offers(@counter, @prospects)

pub fn open_shift(shift: Shift) { @shift = shift }

pub fn offer_of(stamp: Cell) -> Offer? { @offers.first_where(offer => offer.piece.has(stamp)) }

pub fn tear(path: [Corner]) { _ = play(:tear(path)) }

pub fn sell(offer: Offer) {
  _ = play(:sell(offer.customer, offer.piece.cells[0], offer.word))
}

pub fn take_fresh_sheet() { @saved.change(it => it.take_fresh_sheet()) }

fn play(move: Move) -> Bool {
  sheet = @puzzle.sheet
  @saved.change(it => it.play(move, sheet))
}

fn local_today() -> Date {
  locale.local_date(Clock.now()) else panic("the clock is out of range")
}
