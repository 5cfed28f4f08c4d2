// The pieces of the sheet, and the tear that's being traced on them.
import ./check_my_work
import ./counter { Sale }
import ./draft { Draft, starts_of }
import ./game
import ./grid { Cell, Corner, Direction }
import ./hand
import ./keys
import ./layout { Point }
import ./pencil
import ./piece { Piece }
import ./prospects { Offer }
import ./show_a_tear
import ./stamp { Stamp }

// While a finished draft waits to be let go, its smaller half is lifted.
live lifted: List<Cell> = smaller_half()?.cells else []

fn smaller_half() -> Piece? {
  (first, second) = try game.counter.halves_after(try hand.draft?.path)
  if first.size() <= second.size() { first } else { second }
}

pub view Board() {
  <svg
    id="board"
    viewBox="0 0 {game.layout.width} {game.layout.height}"
    style.--aspect={game.layout.width / game.layout.height}
    role="application"
    aria-label="The sheet: {rows_of_letters()}. Arrow keys move, and Enter starts and ends a tear."
    tabindex="0"
    on.keydown={keys.press(event)}
    on.blur={keys.put_away()}
    on.pointerdown={
      keys.put_away()
      hand.pointer_down(event)
    }
    on.pointermove={hand.pointer_move(event)}
    on.pointerup={hand.pointer_up(event)}
    on.pointercancel={hand.pointer_cancel(event)}
  >
    for sale in game.counter.sales key sale.customer { <Shadow sale={sale}/> }
    <g class="stamps" key={(game.date, game.shift, game.progress.copies_given_up)}>
      for cell in game.counter.sheet.whole().cells key (cell.column, cell.row) {
        <PlacedStamp cell={cell}/>
      }
    </g>
    if show_a_tear.red_line is some(path) {
      <polyline class="red-line" points={points(game.layout.route(path, game.counter))}/>
    }
    if check_my_work.answer is some(:spoiled_by(_, path)) { <SpoilingTear path={path}/> }
    for offer in game.offers key (offer.piece.cells[0].column, offer.piece.cells[0].row) {
      <PriceTag offer={offer}/>
    }
    <g
      class="starts"
      class.dimmed={hand.draft is not none}
      key={game.moves.size}
      stroke-width={layout.dot_outline}
      style.--swollen-radius="{layout.swollen_dot_radius}px"
    >
      for at, piece in game.counter.pieces key at {
        if game.prospects[at] is not :sellable(_) { <Starts piece={piece}/> }
      }
    </g>
    if hand.draft is some(draft) { <Trace draft={draft}/> }
    if keys.cursor is some(corner) { <Cursor corner={corner}/> }
  </svg>
  <p id="whereabouts" class="sr-only" aria-live="polite">{keys.whereabouts()}</p>
}

fn rows_of_letters() -> Text {
  sheet = game.puzzle.sheet
  rows = sheet.letters.chunks(sheet.columns).list()
  rows.map(row => row.map(letter => "{Char(letter)}").join(" ")).join(", ")
}

view PlacedStamp(cell: Cell) {
  live place = game.layout.place_of(cell)
  live at = game.counter.pieces.find_where(piece => piece.has(cell))
  live marked_for = pencil.customer_of(game.marks, cell)
  live prospect = @at.map(at => game.prospects[at])

  <g
    class="stamp seat-{@marked_for else -1}"
    class.marked={@marked_for is not none}
    class.lifted={@lifted.has(cell)}
    class.sold={@at is none}
    class.sellable={@prospect is some(:sellable(_))}
    class.useless={@prospect == :useless}
    style.translate="{@place.x}px {@place.y}px"
  >
    <Stamp
      letter={game.counter.sheet.letter_at(cell)}
      issue={game.puzzle.issue}
      torn_sides={torn_sides(cell)}
    />
    if @marked_for is some(customer) {
      <g class="mark">
        <circle cx="82" cy="19" r="12"/>
        <text x="82" y="24.5">"{game.counter.sheet.orders[customer]}"</text>
      </g>
    }
  </g>
}

fn torn_sides(cell: Cell) -> List<Direction> {
  piece = game.counter.pieces.first_where(piece => piece.has(cell)) else return []
  whole = game.counter.sheet.whole()
  Direction.all.filter(side => whole.goes_on(cell, side) and not piece.goes_on(cell, side))
}

// A sold piece leaves its letters faintly on the blotter.
view Shadow(sale: Sale) {
  <g class="shadow seat-{sale.customer}" aria-hidden="true">
    for cell in sale.piece.cells key (cell.column, cell.row) {
      place = game.layout.place_of(cell)
      <rect x={place.x} y={place.y} width={layout.stamp_width} height={layout.stamp_height}/>
      <text x={place.x + 50.0} y={place.y + 74.0}>
        "{Char(game.counter.sheet.letter_at(cell))}"
      </text>
    }
  </g>
}

// Its word is set to a width, since the widest letters wouldn't fit in every font.
view PriceTag(offer: Offer) {
  live place = game.layout.tag_on(offer.piece)
  live middle = layout.tag_width / 2.0

  <g class="tag" transform="translate({@place.x} {@place.y})">
    <rect width={layout.tag_width} height={layout.tag_height} rx="9"/>
    <text>
      <tspan x={@middle} dx="2" y="15">"Sell "</tspan>
      <tspan x={@middle} y="30" textLength={12 * offer.word.size}>{offer.word}</tspan>
    </text>
  </g>
}

// It runs down the gap that it left.
view SpoilingTear(path: [Corner]) {
  live route = points(game.layout.route(path, game.counter))

  <g class="spoiler">
    <polyline class="edging" points={@route}/>
    <polyline class="line" points={@route}/>
  </g>
}

view Starts(piece: Piece) {
  for at, start in starts_of(piece) key at {
    place = game.layout.corner_on(piece, start.corner)
    <circle class="start" cx={place.x} cy={place.y} r={layout.dot_radius}/>
  }
}

view Cursor(corner: Corner) {
  live place = game.layout.corner_between(corner)

  <g class="cursor">
    if hand.draft is none and keys.stamp_at_cursor is some(stamp) {
      middle = game.layout.middle_of(stamp)
      <rect x={middle.x - 42.0} y={middle.y - 52.0} width="84" height="104"/>
    }
    <circle cx={@place.x} cy={@place.y} r="17"/>
  </g>
}

view Trace(draft: Draft) {
  live places = game.layout.route(draft.path, game.counter)
  live tip = @places[@places.size - 1]

  <g class="trace" class.complete={draft.is_complete(game.counter)}>
    <polyline class="gap" points={points(jagged(@places))}/>
    <polyline class="thread" points={points(@places)}/>
    <circle class="tip" cx={@tip.x} cy={@tip.y} r="11"/>
  </g>
}

// Makes a line wobble from side to side, as torn paper does.
fn jagged(places: [Point]) -> List<Point> {
  var wobbling = List<Point>()
  for at in 1..places.size {
    along = places[at] - places[at - 1]
    aside = Point { x: -along.y, y: along.x } * 0.02
    for tenth in 0..=10 {
      sway = if tenth % 2 == 0 { -0.5 } else { 1.0 }
      wobbling.push(places[at - 1] + along * (F64(tenth) / 10.0) + aside * sway)
    }
  }

  wobbling
}

fn points(places: [Point]) -> Text { places.map(place => "{place.x},{place.y}").join(" ") }
