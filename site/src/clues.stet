// The hints that the player has asked for, and the controls that ask.
import icons { Icon }
import widgets/toasts
import ./check { Answer }
import ./counter { Counter }
import ./game
import ./grid { Corner }
import ./hand
import ./hints
import ./pencil { Mark }

pub type TearHint = try_this(path: List<Corner>) | off_plan

pub var tear_hint: TearHint? = none

task forget_old_hint {
  restart on game.counter

  @tear_hint = none
}

// An answer is about these pieces and marks, and goes when they change.
data Checked { answer: Answer, counter: Counter, marks: List<Mark> }

var checked: Checked? = none
pub live answer = @checked?.answer

task forget_old_answer {
  restart on game.counter, game.marks

  it = @checked else return
  if it.counter != game.counter or not pencil.look_alike(it.marks, game.marks, it.counter) {
    @checked = none
  }
}

// Whether the answer that's on show says that this counter is spoiled.
pub fn says_spoiled(counter: Counter) -> Bool {
  @checked is some(it) and it.counter == counter and it.answer is :spoiled_by(_, _)
}

fn check_work() {
  choice = game.choose_way() else return tell_spoiled()
  if not game.counter.is_cleared() { tell(:can_be_cleared(choice.verdict)) }
}

fn tell_spoiled() { tell(check.blame(game.puzzle, game.moves)) }

fn tell(answer: Answer) {
  if not game.count_check(answer is :spoiled_by(_, _)) { return }
  @checked = Checked { answer, counter: game.counter, marks: game.marks }

  // The advice would be about a half-traced tear instead.
  hand.let_go()
}

pub view CheckButton() {
  if not game.counter.is_cleared() {
    <button on.click={check_work()}><Icon name={icons.clipboard_check}/>"Check my work"</button>
  }
}

fn show_tear() {
  @checked = none
  @tear_hint =
    hints.next_tear(game.puzzle, game.counter).map(path => TearHint.try_this(path)) else :off_plan
  game.count_shown_tear()
}

pub view TearHintButton() {
  live can_help =
    @tear_hint is none and game.prospects.has(:divisible) and not game.prospects.has(:useless)

  <button disabled={not @can_help} on.click={show_tear()}>
    <Icon name={icons.lightbulb}/>"Show a tear"
  </button>
}

pub view WordClue(customer: Int, name: Str) {
  live wish = hints.wish_of(customer, game.puzzle, game.counter)
  live clues = game.progress.clues_about(@wish)
  live next = if @clues == 0 { "first letter" } else if @clues == 1 { "word" } else { "stamps" }

  fn ask() {
    if game.ask(customer, @wish) { return }
    toasts.show(
      "The stamps for {name}'s word have been parted or sold. Find another, or take a fresh sheet."
    )
  }

  <div class="clue">
    <span class="wish" aria-live="polite">
      if @clues == 1 { "{@wish.word[..1]}…" } else if @clues > 1 { {@wish.word} }
    </span>
    <button
      class="ghost icon small"
      aria-label="Ask {name} for the {@next}"
      data-tip="Ask for the {@next}"
      on.click={ask()}
    >
      <Icon name={icons.lightbulb}/>
    </button>
  </div>
}
