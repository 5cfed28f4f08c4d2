// The hints that the player has asked for, and the controls that ask.
import icons { Icon }
import ./check { Answer }
import ./counter { Counter }
import ./game
import ./grid { Corner }
import ./hand
import ./pencil { Mark }
import ./search

// A line that isn't a tear of these pieces, which only damaged storage could hold, is left out.
pub live red_line: List<Corner>? = if game.progress.red_line() is some(path)
    and game.counter.fault_in(path) is none {
  path
} else {
  none
}

// A new pencil plan may call for another tear than the one that's drawn.
live has_its_tear = @red_line is not none
  and game.progress.last_red_line?.plan == search.plan_in(game.marks, game.counter)

// An answer is about these pieces and marks, and goes when they change.
data Checked { answer: Answer, counter: Counter, marks: List<Mark> }

var checked: Checked? = none
pub live answer = @checked?.answer

task forget_old_answer {
  restart on game.counter, game.marks

  it = @checked else return
  if it.counter != game.counter or not pencil.look_alike(it.marks, game.marks, it.counter) {
    @checked = none
  }
}

// Whether the answer that's on show says that this counter is spoiled.
pub fn says_spoiled(counter: Counter) -> Bool {
  @checked is some(it) and it.counter == counter and it.answer is :spoiled_by(_, _)
}

fn answer_check() {
  choice = game.choose_way() else return tell_spoiled()
  if not game.counter.is_cleared() { tell(:can_be_cleared(choice.verdict)) }
}

fn tell_spoiled() { tell(check.blame(game.puzzle, game.moves)) }

fn tell(answer: Answer) {
  if not game.count_check(answer is :spoiled_by(_, _)) { return }
  @checked = Checked { answer, counter: game.counter, marks: game.marks }

  // The advice would be about a half-traced tear instead.
  hand.let_go()
}

pub view CheckButton() {
  if not game.counter.is_cleared() {
    <button on.click={answer_check()}><Icon name={icons.clipboard_check}/>"Check my work"</button>
  }
}

fn show_tear() {
  choice = game.choose_way() else return tell_spoiled()

  // Choosing may have caught up with another tab, which had a tear shown already.
  if @has_its_tear or choice.way.first_tear() is none { return }
  if game.show_tear(choice.way) { @checked = none }
}

pub view TearHintButton() {
  live can_help =
    not @has_its_tear and game.prospects.has(:divisible) and not game.prospects.has(:useless)

  <button disabled={not @can_help} on.click={show_tear()}>
    <Icon name={icons.lightbulb}/>"Show a tear"
  </button>
}

fn ask(customer: Int) {
  if game.choose_way() is some(choice) {
    _ = game.ask(customer, choice.way)
  } else {
    tell_spoiled()

    // On a phone the advice is far above the queue.
    Window.focus("advice")
  }
}

pub view WordClue(customer: Int, name: Str, can_ask: Bool) {
  live wish = game.wishes[customer]
  live next = match @wish.told {
    :nothing => "first letter"
    :letter => "word"
    :word | :stamps => "stamps"
  }

  <div class="clue">
    <span class="wish" aria-live="polite">
      if @wish.told == :letter {
        "{@wish.word.first_bytes(1)}…"
      } else if @wish.told != :nothing {
        {@wish.word}
      }
    </span>
    if can_ask {
      <button
        class="ghost icon small"
        aria-label="Ask {name} for the {@next}"
        data-tip="Ask for the {@next}"
        on.click={ask(customer)}
      >
        <Icon name={icons.lightbulb}/>
      </button>
    }
  </div>
}
