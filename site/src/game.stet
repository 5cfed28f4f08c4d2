// The sheet that's being played, and all that the player has done to it.
import locale
import time { Date }
import ./counter { Counter }
import ./layout { Layout }
import ./puzzle { Puzzle, Shift }

pub var date = local_today()
pub var shift = Shift.morning

pub live puzzle = Puzzle.daily(@date, @shift)
pub live counter = Counter(@puzzle.sheet)
pub live layout = Layout(@counter)

pub fn open_shift(shift: Shift) { @shift = shift }

fn local_today() -> Date {
  locale.local_date(Clock.now()) else panic("the clock is out of range")
}
