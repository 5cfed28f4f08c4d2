// What the player's hand is doing on the blotter. Nothing here changes a sheet until it's finished.
import ./draft { Draft }
import ./game
import ./layout { Point }
import ./piece { Fault }
import ./prospects { Offer }

const dot_reach = 16.0

type Purpose = tearing | selling(Offer)

// `pointer` tells one finger from another.
data Press { pointer: Int, purpose: Purpose }

var press: Press? = none
pub var draft: Draft? = none

// What last held the draft's tip back.
pub var obstacle: Fault? = none

// A draft belongs to the pieces that it was traced on.
task let_go_of_old_pieces {
  restart on game.counter

  let_go()
}

pub fn let_go() {
  @press = none
  @draft = none
  @obstacle = none
}

pub fn pointer_down(event: PointerEvent) {
  if event.button != 0 or @press is some(press) and press.pointer != event.id { return }
  @obstacle = none
  @press = begin_at(point_of(event)).map(purpose => Press { pointer: event.id, purpose })
}

fn begin_at(point: Point) -> Purpose? {
  if edit @draft is some(draft) and draft.jump(point, game.counter, game.layout) { return :tearing }
  was_tracing = @draft is not none
  @draft = Draft.near(point, game.counter, game.layout)
  stamp = game.layout.stamp_at(point) else return :tearing
  offer = game.offer_of(stamp)

  // On a piece that's for sale, only a press right on a dot starts a tear.
  if offer is not none and not is_on_tip(point) { @draft = none }
  if @draft is not none { return :tearing }

  // A press that drops a draft does nothing else.
  if was_tracing { return none }
  :selling(try offer)
}

fn is_on_tip(point: Point) -> Bool {
  @draft is some(draft) and game.layout.corner_between(draft.tip()).distance_to(point) <= dot_reach
}

pub fn pointer_move(event: PointerEvent) {
  if purpose_of(event) == :tearing { drag_tear(point_of(event)) }
}

fn drag_tear(point: Point) {
  if edit @draft is some(draft) {
    @obstacle = draft.follow(point, game.counter, game.layout)
    if draft.path.size > 1 { return }
  }

  // A drag may begin off the sheet. Until it has gone in, it can still pick where to start.
  if Draft.near(point, game.counter, game.layout) is some(nearer) { @draft = nearer }
}

// A draft that hasn't reached an edge stays, so that it can be finished by taps.
pub fn pointer_up(event: PointerEvent) {
  purpose = purpose_of(event) else return
  @press = none
  match purpose {
    :tearing => finish_tear()
    :selling(offer) => {
      if game.layout.stamp_at(point_of(event)) is some(stamp) and offer.piece.has(stamp) {
        game.sell(offer)
      }
    }
  }
}

pub fn pointer_cancel(event: PointerEvent) {
  if purpose_of(event) is not none { let_go() }
}

fn purpose_of(event: PointerEvent) -> Purpose? {
  if @press is some(press) and press.pointer == event.id { press.purpose } else { none }
}

fn finish_tear() {
  if @draft is some(draft) and draft.is_complete(game.counter) {
    game.tear(draft.path)
    let_go()
  }
}

fn point_of(event: PointerEvent) -> Point {
  Point { x: event.x, y: event.y } * (game.layout.width / event.width)
}
