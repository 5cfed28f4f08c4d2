// The "Check my work" button, and its answer while that's on show.
import icons { Icon }
import ./check_answer { Answer }
import ./counter { Counter }
import ./game
import ./hand
import ./pencil { Mark }

// An answer is about these pieces and marks, and goes when they change.
data Checked { answer: Answer, counter: Counter, marks: List<Mark> }

var checked: Checked? = none
pub live answer = @checked?.answer

task forget_old_answer {
  restart on game.counter, game.marks

  it = @checked else return
  if it.counter != game.counter or not pencil.look_alike(it.marks, game.marks, it.counter) {
    put_answer_away()
  }
}

pub fn put_answer_away() { @checked = none }

// Whether the answer that's on show says that this counter is spoiled.
pub fn says_spoiled(counter: Counter) -> Bool {
  @checked is some(it) and it.counter == counter and it.answer is :spoiled_by(_, _)
}

fn check() {
  choice = game.choose_way() else return tell_spoiled()
  if not game.counter.is_cleared() { tell(:can_be_cleared(choice.verdict)) }
}

// On a spoiled sheet, the other hints give this answer too.
pub fn tell_spoiled() { tell(check_answer.blame(game.puzzle, game.moves)) }

fn tell(answer: Answer) {
  if not game.count_check(answer is :spoiled_by(_, _)) { return }
  @checked = Checked { answer, counter: game.counter, marks: game.marks }

  // The advice would be about a half-traced tear instead.
  hand.let_go()
}

pub view CheckButton() {
  if not game.counter.is_cleared() {
    <button on.click={check()}><Icon name={icons.clipboard_check}/>"Check my work"</button>
  }
}
