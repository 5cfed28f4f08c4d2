// The blotter, with the pieces of the sheet on it.
import ./game
import ./grid { Cell, Direction }
import ./stamp { Stamp }

pub view Board() {
  <svg
    id="board"
    viewBox="0 0 {game.layout.width} {game.layout.height}"
    style.--aspect={game.layout.width / game.layout.height}
    role="img"
    aria-label="The sheet"
  >
    <g class="stamps">
      for cell in game.counter.sheet.whole().cells key (cell.column, cell.row) {
        <PlacedStamp cell={cell}/>
      }
    </g>
  </svg>
}

view PlacedStamp(cell: Cell) {
  live place = game.layout.place_of(cell)

  <g class="stamp" style.translate="{@place.x}px {@place.y}px">
    <Stamp letter={game.counter.sheet.letter_at(cell)} issue={game.puzzle.issue} torn_sides={[]}/>
  </g>
}
