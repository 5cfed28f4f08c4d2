// What "Check my work" answers.
import ./counter { Counter, Move }
import ./grid { Corner }
import ./puzzle { Puzzle }
import ./search { PlanVerdict }

// Tears are numbered from 1 on each copy of a sheet.
pub type Answer = can_be_cleared(PlanVerdict?) | spoiled_by(number: Int, path: List<Corner>)

// Blames the first tear that left no way, given the moves of a spoiled sheet. No sale can be to
// blame, since no order is as long as two others, so a piece that's sold could only have gone
// whole.
pub fn blame(puzzle: Puzzle, moves: [Move]) -> Answer {
  var now = Counter(puzzle.sheet), number = 0
  for move in moves {
    now = now.after(move) else panic("a spoiled sheet's moves are legal")
    :tear(path) = move else continue
    number += 1
    if not search.has_way(now, puzzle.issue) { return :spoiled_by(number, path) }
  }

  panic("no tear spoiled the sheet")
}

pub fn Answer.text(self) -> Text {
  match self {
    :can_be_cleared(none) => "This sheet can still be cleared."
    :can_be_cleared(some(verdict)) => "This sheet can still be cleared. {about_plan(verdict)}"
    :spoiled_by(number, _) => "Tear {number} spoiled this sheet."
  }
}

table about_plan(verdict: PlanVerdict) -> Str {
  :works              => "Your pencil plan works."
  :too_many_turns     => "Your pencil plan can't be torn within the turns."
  :leaves_someone_out => "Your pencil plan leaves someone without a word."
}
