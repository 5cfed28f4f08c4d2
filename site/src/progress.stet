// What's saved for one sheet. Only the moves are kept, and the counter is rebuilt from them by the
// rules, so nothing in a browser's storage can put it in a state that the rules don't allow.
import json { Json }
import ./counter { Counter, Move, replay }
import ./pencil { Mark }
import ./sheet { Sheet }

pub data Progress { moves: List<Move> = [], marks: List<Mark> = [], sheets_spoiled: Size = 0 }
pub Progress is Json

// Moves that don't fit the sheet, which only damaged storage could hold, leave it untorn.
pub fn counter_after(moves: [Move], sheet: Sheet) -> Counter {
  replay(sheet, moves) else Counter(sheet)
}

// Adds the move if it's legal.
pub fn Progress.play(edit self, move: Move, sheet: Sheet) -> Bool {
  if replay(sheet, @moves) is none { @moves.clear() }
  if replay(sheet, @moves + [move]) is none { return false }
  @moves.push(move)
  true
}

// Stamps can't be rejoined, so the only way back is to throw the sheet away and take another.
pub fn Progress.take_fresh_sheet(edit self) {
  if @moves.is_empty() { return }
  @moves.clear()
  @sheets_spoiled += 1
}
