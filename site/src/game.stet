// The sheet that's being played, and all that the player has done to it.
import locale
import time { Date }
import ./changes { Change }
import ./counter { Counter }
import ./grid { Cell, Corner }
import ./layout { Layout }
import ./pencil { Mark }
import ./progress { counter_after }
import ./prospects { Offer }
import ./puzzle { Puzzle, Shift }
import ./saved_album
import ./saved_play { saved_play }
import ./search { Choice }
import ./sound
import ./way { Way }

pub live album = saved_album.album

pub var today = local_today()
pub var date = @today
pub var shift: Shift = @album.next_shift(@date) else :morning
var picked_pencil = 0

live sheet_name = "{@date} {@shift.name}"
live saved = saved_play(@sheet_name)
pub live has_unsaved_play = @saved.is_unsaved

pub live puzzle = Puzzle.daily(@date, @shift)
pub live progress = @saved.progress
pub live moves = @progress.moves
pub live counter = counter_after(@moves, @puzzle.sheet)
pub live layout = Layout(@counter)

// There's one for each of the counter's pieces.
pub live prospects = @counter.pieces.map(piece => prospects.of(piece, @counter, @puzzle.issue))
pub live marks = pencil.showing(@progress.marks, @counter)
pub live wishes = @progress.wishes_on(@counter, @puzzle.answers)
pub live offers = prospects.offers(@counter, @prospects, @marks)

// The customer whom the pencil marks stamps for.
pub live pencil_holder: Int? = if @counter.is_waiting(@picked_pencil) {
  @picked_pencil
} else {
  @counter.waiting().first()
}

// However a sheet came to be cleared, the album has its stamp.
tested claim if @counter.is_cleared() { @album.has(@date, @shift) }

// The album is saved apart from the sheets, so it can miss a last sale that they kept.
task award_stamp {
  restart on @counter, @album

  if @counter.is_cleared() and not @album.has(@date, @shift) { saved_album.add(@puzzle, @counter) }
}

// At midnight the new day opens, but the player stays on the sheet that they're playing.
task watch_calendar {
  loop {
    await sleep(30s)
    @today = local_today()
  }
}

pub fn go_by_days(days: Int) {
  @date = min(@date.plus_days(days) else return, @today)
  open_shift(@album.next_shift(@date) else :morning)
}

pub fn open_shift(shift: Shift) {
  @shift = shift
  @picked_pencil = 0
  @saved.open(@sheet_name)
}

pub fn tear(path: [Corner]) {
  if change_progress(:play(:tear(path))) { sound.rip() }
}

pub fn tear_off(customer: Int, seen: [Cell]) {
  if change_progress(:tear_off(customer, seen)) { sound.rip() }
}

pub fn sell(offer: Offer) {
  if not change_progress(:play(:sell(offer.customer, offer.piece.cells[0], offer.word))) { return }
  sound.sale()
  if @counter.is_cleared() { sound.fanfare() }
}

pub fn pick_pencil(customer: Int) { @picked_pencil = customer }

// Returns false if the pencil's customer has enough stamps.
pub fn mark(stamp: Cell) -> Bool {
  added = Mark { customer: @pencil_holder else return false, stamp }
  change_progress(:mark(added, @counter))
}

pub fn rub_out(stamp: Cell) { _ = change_progress(:rub_out(stamp)) }

// The way that hints follow, or none if the sheet is spoiled. It's chosen for the latest save, even
// if this tab had missed that.
pub fn choose_way() -> Choice? {
  @saved.catch_up()
  search.choose(@puzzle, @counter, @marks, @wishes)
}

// These three return false if another tab has just played on.
pub fn count_check(is_spoiled: Bool) -> Bool { change_progress(:check(@counter, is_spoiled)) }

pub fn ask(customer: Int, way: Way) -> Bool {
  change_progress(:ask(customer, way, @puzzle.answers))
}

pub fn show_tear(way: Way) -> Bool { change_progress(:show_tear(way, @puzzle.answers)) }

// Returns false if the saved sheet is no longer the one that the player gave up on.
pub fn take_fresh_sheet(given_up: Counter) -> Bool { change_progress(:take_fresh_sheet(given_up)) }

fn change_progress(change: Change) -> Bool { @saved.apply(change, @puzzle.sheet) }

fn local_today() -> Date {
  locale.local_date(Clock.now()) else panic("the clock is out of range")
}
