// The clue on a customer's card, and the light bulb that asks for the next.
import icons { Icon }
import ./check_my_work
import ./game

fn ask(customer: Int) {
  if game.choose_way() is some(choice) {
    _ = game.ask(customer, choice.way)
  } else {
    check_my_work.tell_spoiled()

    // On a phone the advice is far above the queue.
    Window.focus("advice")
  }
}

pub view WordClue(customer: Int, name: Str, can_ask: Bool) {
  live wish = game.wishes[customer]
  live next = match @wish.told {
    :nothing => "first letter"
    :letter => "word"
    :word | :stamps => "stamps"
  }

  <div class="clue">
    <span class="wish" aria-live="polite">
      if @wish.told == :letter {
        "{@wish.word.first_bytes(1)}…"
      } else if @wish.told != :nothing {
        {@wish.word}
      }
    </span>
    if can_ask {
      <button
        class="ghost icon small"
        aria-label="Ask {name} for the {@next}"
        data-tip="Ask for the {@next}"
        on.click={ask(customer)}
      >
        <Icon name={icons.lightbulb}/>
      </button>
    }
  </div>
}
