import icons { Icon }
import widgets/dialog
import widgets/tabs
import widgets/toasts
import widgets/tooltips
import ./advice
import ./board { Board }
import ./check_my_work { CheckButton }
import ./counter { Counter }
import ./drawer { Drawer }
import ./game
import ./grid
import ./hand
import ./help { Basics }
import ./masthead { Masthead }
import ./prospects
import ./puzzle { Shift }
import ./queue { Queue }
import ./receipt { Receipt }
import ./saved_album
import ./saves
import ./show_a_tear { ShowTearButton }
import ./sound
import ./tray { Tray }

// Progress and the album each have one way into storage, whichever handler asks.
claim never uses Storage.set except [
  saves.write,
  saved_album.add,
  saved_album.try_again,
  sound.toggle,
]

// No handler but the "Fresh sheet" button's ever takes a fresh sheet, and it gives up the counter
// that it asked about.
claim before Drawer.apply(_, _, _, change) {
  if change is :take_fresh_sheet(given_up) { wants_fresh_sheet(given_up) returned true }
}

claim never uses wants_fresh_sheet except [FreshSheetButton]

// A sheet is never thrown away without asking, unless the page shows that it's spoiled.
claim before Drawer.apply(_, _, _, change) {
  if change is :take_fresh_sheet(given_up) {
    prospects.has_gray_piece(given_up, _) returned true
      or check_my_work.says_spoiled(given_up) returned true
      or dialog.confirm returned true
  }
}

view Page() {
  <div class="office light" on.keydown.escape={hand.let_go()}>
    <Masthead/>
    <main>
      <tabs.Tabs
        id="shifts"
        aria-label="The day's sheets"
        items={Shift.all}
        selected={game.shift}
        on.select={game.open_shift(value)}
      >
        view label(shift) {
          {shift.title}
          if game.album.has(game.date, shift) {
            <Icon name={icons.circle_check} aria-label="cleared"/>
          }
        }
      </tabs.Tabs>
      <tabs.Panel id="shifts" class="desk">
        <Blotter/>
        <aside>
          <Queue/>
          if game.shift == :morning { <Basics/> }
        </aside>
      </tabs.Panel>
    </main>
    if game.has_unsaved_play {
      <p class="alert unsaved" role="alert">
        "Your play isn't being saved. This browser's storage is full, or turned off."
      </p>
    }
    <dialog.ConfirmDialog/>
    <toasts.ToastList/>
    <tooltips.Tooltips/>
  </div>
}

view Blotter() {
  <section class="blotter" aria-labelledby="issue">
    <header>
      <h2 id="issue"><small>"Special issue"</small> {game.puzzle.issue.title}</h2>
      <TurnMeter/>
    </header>
    <div class="workspace">
      <Board/>
      <Tray/>
      if game.counter.is_cleared() { <Receipt key={(game.date, game.shift)}/> }
    </div>
    <footer>
      <p id="advice" role="status" tabindex="-1">{advice.now()}</p>
      <CheckButton/>
      <ShowTearButton/>
      <FreshSheetButton/>
    </footer>
  </section>
}

view TurnMeter() {
  live allowed = game.puzzle.sheet.max_turns
  live used = grid.turn_count(hand.draft?.path else [])

  <p class="turns">
    <span>
      if hand.draft is none {
        "{@allowed} turns a tear"
      } else {
        "{(@allowed - @used).with_noun("turn", "turns")} left"
      }
    </span>
    for turn in 0..@allowed {
      <span class="turn" class.used={turn >= @allowed - @used}>
        <Icon name={icons.corner_down_right}/>
      </span>
    }
  </p>
}

view FreshSheetButton() {
  <button
    disabled={game.moves.is_empty() or game.counter.is_cleared()}
    on.click={
      seen = game.counter
      if await wants_fresh_sheet(seen) and not game.take_fresh_sheet(seen) {
        toasts.show("This sheet has changed in another tab, so it's been kept.")
      }
    }
  >
    <Icon name={icons.rotate_ccw}/>"Fresh sheet"
  </button>
}

// There's no need to ask if the player can see that the sheet is spoiled.
fn wants_fresh_sheet(counter: Counter) -> Bool {
  prospects.has_gray_piece(counter, game.puzzle.issue)
    or check_my_work.says_spoiled(counter)
    or await dialog.confirm(
      "Take a fresh sheet?",
      detail: "You'll get an untorn copy of this one, and everyone will queue again.",
      accept: "Take one",
    )
}
