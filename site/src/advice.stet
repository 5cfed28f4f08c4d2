// The line under the sheet, which says what's happening and what to do next.
import ./check_my_work
import ./draft { Draft }
import ./game
import ./hand
import ./pencil
import ./people { Person }
import ./piece { Piece }
import ./prospects
import ./remark { Remark }
import ./show_a_tear

pub fn now() -> Text {
  if hand.draft is some(draft) { return about_draft(draft) }
  if game.counter.is_cleared() { return "Everyone is served, and not a stamp is left." }
  if hand.notice_full_order.running {
    return "That order is full. Pick another pencil, or tap a marked stamp to rub it out."
  }

  if check_my_work.answer is some(answer) { return answer.text() }
  if show_a_tear.red_line is not none { return "Try tearing along the red line." }
  if game.prospects.has(:useless) {
    return "A gray piece would leave stamps over. Take a fresh sheet to serve everyone."
  }

  if game.offers.first() is some(offer) { return "A piece spells {offer.word}. Tap it to sell it." }
  if game.pencil_holder is some(customer) and remark_of(customer) is some(said) {
    return "{Person.in_queue(game.puzzle.issue, customer).title}: “{said.text()}”"
  }

  if game.moves.is_empty() {
    return "Tear off stamps that make a word. Drag from a gold dot to another edge."
  }

  "{game.counter.stamps_left()} stamps to go. Keep tearing."
}

// What a customer makes of the stamps that are marked for them, once there are enough.
pub fn remark_of(customer: Int) -> Remark? {
  marked = pencil.stamps_for(game.marks, customer)
  remark.on(marked, customer, game.counter, game.puzzle.issue)
}

fn about_draft(draft: Draft) -> Text {
  if game.counter.halves_after(draft.path) is some((first, second)) {
    return "This makes {described(first)} and {described(second)}."
  }

  match hand.obstacle {
    some(:too_many_turns) => "That's a turn too many. Go straight on, or back up."
    some(:crosses_itself) => "A tear can't run into itself."
    else => "Follow the perforations until you come out at an edge."
  }
}

fn described(piece: Piece) -> Text {
  match prospects.of(piece, game.counter, game.puzzle.issue) {
    :sellable(word) => word
    :divisible => "a piece of {piece.size()}"
    :useless => "a useless piece of {piece.size()}"
  }
}
