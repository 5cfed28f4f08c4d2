// Playing by the keyboard, with a cursor that moves from corner to corner of the sheet.
import ./game
import ./grid { Cell, Corner, Direction }
import ./hand

// It's none until a key is pressed on the sheet.
var resting_at: Corner? = none

pub live cursor: Corner? = @resting_at.map(corner => hand.draft?.tip() else corner)

// The pencil marks the stamp below and to the right of the cursor, or the nearest one to that.
pub live stamp_at_cursor: Cell? = @cursor.map(corner => Cell {
  column: min(corner.x, game.puzzle.sheet.columns - 1),
  row: min(corner.y, game.puzzle.sheet.rows - 1),
})

task leave_old_sheet {
  restart on game.date, game.shift

  put_away()
}

pub fn put_away() { @resting_at = none }

pub fn press(event: KeyEvent) {
  if event.ctrl or event.meta or event.alt { return }
  match event.key {
    "ArrowUp" => move(:up)
    "ArrowRight" => move(:right)
    "ArrowDown" => move(:down)
    "ArrowLeft" => move(:left)
    "Enter" | " " => start_or_finish()
    "p" | "P" => if @stamp_at_cursor is some(stamp) { _ = hand.use_pencil(stamp) }
    else => return
  }

  // The first key only brings the cursor out, at the first place where a whole sheet can be torn.
  @resting_at = @cursor else hand.draft?.tip() else Corner { x: 1, y: 0 }
  event.prevent_default()
}

fn move(direction: Direction) {
  if hand.draft is not none { return hand.step(direction) }
  next = @cursor?.step(direction) else return
  if next.x <= game.puzzle.sheet.columns and next.y <= game.puzzle.sheet.rows { @resting_at = next }
}

fn start_or_finish() {
  corner = @cursor else return
  if hand.draft is none { hand.start_tear(corner) } else { hand.finish_tear() }
}

// Says where the cursor is, for someone who can't see it.
pub fn whereabouts() -> Text {
  corner = @cursor else return ""
  beside =
    game.counter.pieces.flat_map(piece => piece.cells.filter(cell => cell.has_corner(corner)))
  letters = game.puzzle.sheet.letters_at(beside).map(letter => "{Char(letter)}").join(", ")
  "{corner.x} across, {corner.y} down" + if beside.is_empty() { "" } else { ", beside {letters}" }
}
