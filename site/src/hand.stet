// What the player's hand is doing on the blotter: tracing a tear, selling a piece or using a
// pencil.
import ./draft { Draft }
import ./game
import ./grid { Cell, Corner, Direction }
import ./layout { Point }
import ./pencil
import ./piece { Fault }
import ./prospects { Offer }
import ./sound
import ./target { Target }

pub type Purpose = tearing | selling(Offer) | marking | rubbing_out

// `pointer` tells one finger from another. A press has gone in once it has dragged a tear off its
// dot. A press on the dot that finishes a draft may yet be a drag from there, which is its
// `own_tear`.
data Press { pointer: Int, purpose: Purpose, own_tear: Draft?, has_gone_in: Bool = false }

var press: Press? = none
pub var draft: Draft? = none

// What last held the draft's tip back.
pub var obstacle: Fault? = none

// A draft belongs to the pieces that it was traced on.
task let_go_of_old_pieces {
  restart on game.counter

  let_go()
}

live steps_traced = (@draft?.path.size else 1) - 1

task crackle_at_each_step {
  restart on @steps_traced

  if @steps_traced > 0 { sound.crackle() }
}

pub fn let_go() {
  @press = none
  @draft = none
  @obstacle = none
  notice_full_order.stop()
}

pub fn pointer_down(event: PointerEvent) {
  if event.button != 0 or @press is some(press) and press.pointer != event.id { return }
  @obstacle = none
  notice_full_order.stop()
  pressed = target.at(point_of(event), @draft, game.offers, game.counter, game.layout)
  purpose = act_on(pressed)
  @press =
    purpose.map(it => Press { pointer: event.id, purpose: it, own_tear: tear_from_far_end() })
}

// Does what a press does as it lands. Returns what it's for until it lifts, if anything.
fn act_on(pressed: Target) -> Purpose? {
  match pressed {
    :tag(offer) => :selling(offer)
    :draft_corner(traced) | :start(traced) => {
      @draft = traced
      :tearing
    }
    // A drag may begin off the sheet, and sweep in.
    :blotter => {
      @draft = none
      :tearing
    }
    // A press on a stamp drops an unfinished tear, and then does nothing else.
    :for_sale(_) | :stamp(_) if @draft is not none => {
      @draft = none
      none
    }
    :for_sale(offer) => :selling(offer)
    :stamp(stamp) => use_pencil(stamp)
  }
}

fn tear_from_far_end() -> Draft? {
  finished = try @draft
  if finished.is_complete(game.counter) { Draft.at(finished.tip(), game.counter) } else { none }
}

// Marks a bare stamp. On one that's marked, it rubs the mark out and picks up the pencil that made
// it.
pub fn use_pencil(stamp: Cell) -> Purpose {
  if pencil.customer_of(game.marks, stamp) is some(customer) {
    game.pick_pencil(customer)
    game.rub_out(stamp)
    return :rubbing_out
  }

  mark(stamp)
  :marking
}

fn mark(stamp: Cell) {
  is_on_counter = game.counter.pieces.any(piece => piece.has(stamp))
  if is_on_counter and pencil.customer_of(game.marks, stamp) is none and not game.mark(stamp) {
    notice_full_order()
  }
}

// The advice mentions it for as long as this runs.
pub action notice_full_order() {
  restart if running

  await sleep(3s)
}

pub fn pointer_move(event: PointerEvent) {
  point = point_of(event)
  match purpose_of(event) {
    some(:tearing) => drag_tear(point)
    some(:marking) => if target.stamp_well_under(point, game.layout) is some(stamp) { mark(stamp) }
    some(:rubbing_out) => if target.stamp_well_under(point, game.layout) is some(stamp) {
      game.rub_out(stamp)
    }
    else => return
  }
}

// A drag from a dot traces its own tear, and not the rest of one that was left unfinished.
fn change_to_own_tear(point: Point) {
  var own_tear = @press?.own_tear else return
  _ = own_tear.follow(point, game.counter, game.layout)
  if own_tear.path.size == 1 { return }
  @draft = own_tear
  if edit @press is some(press) { press.own_tear = none }
}

fn drag_tear(point: Point) {
  change_to_own_tear(point)
  if edit @draft is some(draft) { @obstacle = draft.follow(point, game.counter, game.layout) }

  if @steps_traced > 0 {
    if edit @press is some(press) { press.has_gone_in = true }
    return
  }

  // Until a drag has gone in, it can still pick where to start.
  if target.start_near(point, game.counter, game.layout) is some(nearer) { @draft = nearer }
}

// A draft that hasn't reached an edge stays, so that it can be finished by taps. One that has been
// dragged all the way back is dropped, or the next press might finish it by surprise.
pub fn pointer_up(event: PointerEvent) {
  purpose = purpose_of(event) else return
  if @press?.has_gone_in == true and @steps_traced == 0 { return let_go() }
  @press = none
  match purpose {
    :marking | :rubbing_out => return
    :tearing => finish_tear()
    :selling(offer) => {
      if game.layout.stamp_at(point_of(event)) is some(stamp) and offer.piece.has(stamp) {
        game.sell(offer)
      }
    }
  }
}

pub fn pointer_cancel(event: PointerEvent) {
  if purpose_of(event) is not none { let_go() }
}

fn purpose_of(event: PointerEvent) -> Purpose? {
  if @press is some(press) and press.pointer == event.id { press.purpose } else { none }
}

pub fn start_tear(corner: Corner) { @draft = Draft.at(corner, game.counter) }

pub fn step(direction: Direction) {
  if edit @draft is some(draft) { @obstacle = draft.step(direction, game.counter) }
}

pub fn finish_tear() {
  if @draft is some(draft) and draft.is_complete(game.counter) {
    game.tear(draft.path)
    let_go()
  }
}

fn point_of(event: PointerEvent) -> Point {
  Point { x: event.x, y: event.y } * (game.layout.width / event.width)
}
