// What's saved for one sheet. Only the moves are kept, and the counter is rebuilt from them by the
// rules, so nothing in a browser's storage can put it in a state that the rules don't allow.
import json { Json }
import ./counter { Counter, Move, Sale, lies_within, played, replay }
import ./grid { Cell }
import ./hints { can_be_had, last_clue }
import ./pencil { Mark }
import ./sheet { Sheet }

// What a check has told the player that still stands, and so is free to hear again.
pub type Known = nothing | can_be_cleared | spoiled

// `clues` has an answer's number for each time that the player asked about it.
pub data Progress {
  moves: List<Move> = [],
  marks: List<Mark> = [],
  clues: List<Int> = [],
  tears_shown: Size = 0,
  sheets_spoiled: Size = 0,
  checks: Size = 0,
  known: Known = :nothing,
}

pub Progress is Json {
  is_saved = true
  omits_defaults = true
}

// All that a player can do to a sheet. A mark or a check comes with the counter that it was made
// on, and a fresh sheet with the one that the player has given up on.
pub type Change =
  | play(Move)
  | mark(Mark, Counter)
  | rub_out(Cell)
  | ask(customer: Int, wish: Sale)
  | show_tear
  | check(seen: Counter, is_spoiled: Bool)
  | take_fresh_sheet(given_up: Counter)

// A move is made exactly when it's legal, and pencils and hints leave the stamps alone. A clue is
// given exactly when its word's stamps are still together on the counter.
pub spec fn has_effect(change: Change, is_accepted: Bool, before: Counter, after: Counter) -> Bool {
  match change {
    :play(move) => is_accepted == before.allows(move) and after == (before.after(move) else before)
    :take_fresh_sheet(given_up) => is_accepted == (given_up == before and not before.is_cleared())
      and if is_accepted {
        after.pieces.size == 1 and after.sales.is_empty()
      } else {
        after == before
      }
    :ask(_, wish) => is_accepted == lies_within(wish.piece, before.pieces) and after == before
    :check(seen, _) => is_accepted == (seen == before) and after == before
    else => after == before
  }
}

// Moves that don't fit the sheet, which only damaged storage could hold, leave it untorn.
pub spec fn shown(moves: [Move], sheet: Sheet) -> Counter {
  played(sheet, moves) else Counter(sheet)
}

pub fn counter_after(moves: [Move], sheet: Sheet) -> Counter {
  claim result == shown(moves, sheet)

  replay(sheet, moves) else Counter(sheet)
}

pub fn Progress.apply(edit self, change: Change, sheet: Sheet) -> Bool {
  claim has_effect(change, result, shown(old @moves, sheet), shown(@moves, sheet))
  claim result or self == old self
  claim @hint_count() >= (old self).hint_count()

  (moves, marks) = (@moves, @marks)
  if not @make(change, sheet) { return false }
  if @known == :can_be_cleared
      and (@moves != moves or not pencil.look_alike(@marks, marks, counter_after(moves, sheet))) {
    @known = :nothing
  }

  true
}

fn Progress.make(edit self, change: Change, sheet: Sheet) -> Bool {
  match change {
    :play(move) => return @play(move, sheet)
    :mark(added, counter) => return pencil.add(edit @marks, added, counter)
    :rub_out(stamp) => pencil.rub_out(edit @marks, stamp)
    :ask(customer, wish) => return @ask(customer, wish, sheet)
    :show_tear => @tears_shown += 1
    :check(seen, is_spoiled) => return @check(seen, is_spoiled, sheet)
    :take_fresh_sheet(given_up) => return @take_fresh_sheet(given_up, sheet)
  }

  true
}

// Adds the move if it's legal.
fn Progress.play(edit self, move: Move, sheet: Sheet) -> Bool {
  spec before = shown(old @moves, sheet)
  claim result == before.allows(move)
  claim shown(@moves, sheet) == (before.after(move) else before)
  claim result or self == old self

  if counter_after(@moves, sheet).after(move) is none { return false }
  if replay(sheet, @moves) is none { @start_again() }
  @moves.push(move)
  true
}

// Stamps can't be rejoined, so the only way back is to throw the sheet away and take another.
fn Progress.take_fresh_sheet(edit self, given_up: Counter, sheet: Sheet) -> Bool {
  if given_up != counter_after(@moves, sheet) or given_up.is_cleared() { return false }
  if @moves.is_empty() { return true }
  @sheets_spoiled += 1
  @start_again()
  true
}

fn Progress.start_again(edit self) {
  @moves.clear()
  @known = :nothing
}

fn Progress.check(edit self, seen: Counter, is_spoiled: Bool, sheet: Sheet) -> Bool {
  if seen != counter_after(@moves, sheet) { return false }
  told: Known = if is_spoiled { :spoiled } else { :can_be_cleared }
  if @known != told { @checks += 1 }
  @known = told
  true
}

pub fn Progress.hint_count(self) -> Int { @clues.size + @tears_shown + @checks }

pub fn Progress.clues_about(self, answer: Sale) -> Int { @clues.count(it => it == answer.customer) }

// Takes the next clue to the answer that a customer hopes for. The last one can be had again for
// nothing, in case its marks have been rubbed out.
fn Progress.ask(edit self, customer: Int, wish: Sale, sheet: Sheet) -> Bool {
  if not can_be_had(wish, counter_after(@moves, sheet)) { return false }
  if @clues_about(wish) < last_clue { @clues.push(wish.customer) }
  if @clues_about(wish) < last_clue { return true }
  @marks.retain(mark => mark.customer != customer and not wish.piece.has(mark.stamp))
  @marks.append(wish.piece.cells.map(stamp => Mark { customer, stamp }))
  true
}
