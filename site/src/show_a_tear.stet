// The "Show a tear" button, and the red line that it draws.
import icons { Icon }
import ./check_my_work
import ./game
import ./grid { Corner }
import ./search

// A line that isn't a tear of these pieces, which only damaged storage could hold, is left out.
pub live red_line: List<Corner>? = if game.progress.red_line() is some(path)
    and game.counter.fault_in(path) is none {
  path
} else {
  none
}

// A new pencil plan may call for another tear than the one that's drawn.
live has_its_line = @red_line is not none
  and game.progress.last_red_line?.plan == search.plan_in(game.marks, game.counter)

fn show_tear() {
  choice = game.choose_way() else return check_my_work.tell_spoiled()

  // Choosing may have caught up with another tab, which had drawn a line already.
  if @has_its_line or choice.way.first_tear() is none { return }
  if game.show_tear(choice.way) { check_my_work.put_answer_away() }
}

pub view ShowTearButton() {
  live can_help =
    not @has_its_line and game.prospects.has(:divisible) and not game.prospects.has(:useless)

  <button disabled={not @can_help} on.click={show_tear()}>
    <Icon name={icons.lightbulb}/>"Show a tear"
  </button>
}
