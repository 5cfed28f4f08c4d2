// The hints that the player has asked for, and the controls that ask.
import icons { Icon }
import widgets/toasts
import ./game
import ./grid { Corner }
import ./hints

pub type TearHint = try_this(path: List<Corner>) | off_plan

pub var tear_hint: TearHint? = none

task forget_old_hint {
  restart on game.counter

  @tear_hint = none
}

fn show_tear() {
  @tear_hint =
    hints.next_tear(game.puzzle, game.counter).map(path => TearHint.try_this(path)) else :off_plan
  game.count_shown_tear()
}

pub view TearHintButton() {
  live can_help =
    @tear_hint is none and game.prospects.has(:divisible) and not game.prospects.has(:useless)

  <button disabled={not @can_help} on.click={show_tear()}>
    <Icon name={icons.lightbulb}/>"Show a tear"
  </button>
}

pub view WordClue(customer: Int, name: Str) {
  live wish = hints.wish_of(customer, game.puzzle, game.counter)
  live clues = game.progress.clues_about(@wish)
  live next = if @clues == 0 { "first letter" } else if @clues == 1 { "word" } else { "stamps" }

  fn ask() {
    if game.ask(customer, @wish) { return }
    toasts.show(
      "The stamps for {name}'s word have been parted or sold. Find another, or take a fresh sheet."
    )
  }

  <div class="clue">
    <span class="wish" aria-live="polite">
      if @clues == 1 { "{@wish.word[..1]}…" } else if @clues > 1 { {@wish.word} }
    </span>
    <button
      class="ghost icon small"
      aria-label="Ask {name} for the {@next}"
      data-tip="Ask for the {@next}"
      on.click={ask()}
    >
      <Icon name={icons.lightbulb}/>
    </button>
  </div>
}
