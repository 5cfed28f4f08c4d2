// The sheet that's being played, and all that the player has done to it.
import locale
import storage
import time { Date }
import ./counter { Move }
import ./grid { Corner }
import ./layout { Layout }
import ./progress { Progress, counter_after }
import ./prospects
import ./puzzle { Puzzle, Shift }

pub var date = local_today()
pub var shift = Shift.morning

live saved = storage.slot("sheet/{@date}/{@shift.name}", Progress {})

pub live puzzle = Puzzle.daily(@date, @shift)
pub live progress = @saved.value
pub live moves = @progress.moves
pub live counter = counter_after(@moves, @puzzle.sheet)
pub live layout = Layout(@counter)

// There's one for each of the counter's pieces.
pub live prospects = @counter.pieces.map(piece => prospects.of(piece, @counter, @puzzle.issue))

pub fn open_shift(shift: Shift) { @shift = shift }

pub fn tear(path: [Corner]) { _ = play(:tear(path)) }

pub fn take_fresh_sheet() { @saved.change(it => it.take_fresh_sheet()) }

fn play(move: Move) -> Bool {
  sheet = @puzzle.sheet
  @saved.change(it => it.play(move, sheet))
}

fn local_today() -> Date {
  locale.local_date(Clock.now()) else panic("the clock is out of range")
}
