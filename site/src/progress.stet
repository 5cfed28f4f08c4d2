// What's saved for one sheet. Only the moves are kept, and the counter is rebuilt from them by the
// rules, so nothing in a browser's storage can put it in a state that the rules don't allow.
import json { Json }
import ./counter { Counter, Move, Sale, replay }
import ./hints { last_clue }
import ./pencil { Mark }
import ./sheet { Sheet }

// `clues` has an answer's number for each time that the player asked about it.
pub data Progress {
  moves: List<Move> = [],
  marks: List<Mark> = [],
  clues: List<Int> = [],
  tears_shown: Size = 0,
  sheets_spoiled: Size = 0,
}

// A browser's storage is small, so only the sheets that were played most lately are kept.
const kept_sheets = 60

pub data Filed { name: Text, progress: Progress }

pub data Drawer { sheets: List<Filed> = [] }
pub Drawer is Json

pub fn Drawer.find(self, name: Str) -> Progress {
  @sheets.first_where(it => it.name == name)?.progress else Progress {}
}

// Moves a sheet to the front of the drawer, to be changed.
pub fn Drawer.open(edit self, name: Str) -> edit Progress {
  filed = Filed { name, progress: @find(name) }
  @sheets.retain(it => it.name != name)
  @sheets.insert(0, filed)
  @sheets.truncate(kept_sheets)
  @sheets[0].progress
}

// Moves that don't fit the sheet, which only damaged storage could hold, leave it untorn.
pub fn counter_after(moves: [Move], sheet: Sheet) -> Counter {
  replay(sheet, moves) else Counter(sheet)
}

// Adds the move if it's legal.
pub fn Progress.play(edit self, move: Move, sheet: Sheet) -> Bool {
  if replay(sheet, @moves) is none { @moves.clear() }
  if replay(sheet, @moves + [move]) is none { return false }
  @moves.push(move)
  true
}

// Stamps can't be rejoined, so the only way back is to throw the sheet away and take another.
pub fn Progress.take_fresh_sheet(edit self) {
  if @moves.is_empty() { return }
  @moves.clear()
  @sheets_spoiled += 1
}

pub fn Progress.hint_count(self) -> Int { @clues.size + @tears_shown }

pub fn Progress.clues_about(self, answer: Sale) -> Int { @clues.count(it => it == answer.customer) }

// Takes the next clue to the answer that a customer hopes for. The last one can be had again for
// nothing, in case its marks have been rubbed out.
pub fn Progress.ask(edit self, customer: Int, wish: Sale) {
  if @clues_about(wish) < last_clue { @clues.push(wish.customer) }
  if @clues_about(wish) < last_clue { return }
  @marks.retain(mark => mark.customer != customer and not wish.piece.has(mark.stamp))
  @marks.append(wish.piece.cells.map(stamp => Mark { customer, stamp }))
}
