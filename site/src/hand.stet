// What the player's hand is doing on the blotter. Nothing here changes a sheet until it's finished.
import ./draft { Draft }
import ./game
import ./layout { Point }
import ./piece { Fault }

// `pointer` tells one finger from another.
data Press { pointer: Int }

var press: Press? = none
pub var draft: Draft? = none

// What last held the draft's tip back.
pub var obstacle: Fault? = none

// A draft belongs to the pieces that it was traced on.
task let_go_of_old_pieces {
  restart on game.counter

  let_go()
}

pub fn let_go() {
  @press = none
  @draft = none
  @obstacle = none
}

pub fn pointer_down(event: PointerEvent) {
  if event.button != 0 or @press is some(press) and press.pointer != event.id { return }
  point = point_of(event)
  @obstacle = none
  @press = Press { pointer: event.id }
  if edit @draft is some(draft) and draft.jump(point, game.counter, game.layout) { return }
  @draft = Draft.near(point, game.counter, game.layout)
  if @draft is none and game.layout.stamp_at(point) is not none { @press = none }
}

pub fn pointer_move(event: PointerEvent) {
  if @press?.pointer != event.id { return }
  point = point_of(event)

  if edit @draft is some(draft) {
    @obstacle = draft.follow(point, game.counter, game.layout)
    if draft.path.size > 1 { return }
  }

  // A drag may begin off the sheet. Until it has gone in, it can still pick where to start.
  if Draft.near(point, game.counter, game.layout) is some(nearer) { @draft = nearer }
}

// A draft that hasn't reached an edge stays, so that it can be finished by taps.
pub fn pointer_up(event: PointerEvent) {
  if @press?.pointer != event.id { return }
  @press = none
  finish_tear()
}

pub fn pointer_cancel(event: PointerEvent) {
  if @press?.pointer == event.id { let_go() }
}

fn finish_tear() {
  if @draft is some(draft) and draft.is_complete(game.counter) {
    game.tear(draft.path)
    let_go()
  }
}

fn point_of(event: PointerEvent) -> Point {
  Point { x: event.x, y: event.y } * (game.layout.width / event.width)
}
