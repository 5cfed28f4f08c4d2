// What's shown when a sheet has been cleared.
import icons { Icon }
import widgets/toasts
import ./game
import ./stamp { IssueStamp }

live sheets_used = (game.progress.copies_given_up + 1).with_noun("sheet", "sheets")
live hints_taken = game.progress.hint_count().with_noun("hint", "hints")
live special_count = game.counter.sales.count(sale => game.puzzle.issue.words().has(sale.word))

// It doesn't give away any word, so a friend can still play the sheet.
fn boast() -> Text {
  """
    Tear Along the Perforations, {game.date}
    {game.shift.title}: {game.puzzle.issue.title}
    {"✉️".repeat(game.counter.sales.size)} Everyone served, with {@sheets_used} and {@hints_taken}.
    """
}

action copy_result() {
  skip if running

  if await Clipboard.write(boast()) {
    toasts.show("Your result is copied.", kind: :success)
  } else {
    toasts.show("This browser wouldn't copy it.", kind: :error)
  }
}

pub view Receipt() {
  var has_been_pressed = false
  live next = game.album.next_shift(game.date)

  // A finger's click goes to whatever is there once it has lifted, so one that began on the sheet
  // can end on these buttons. A key's click has no count.
  fn began_here(click: PointerEvent) -> Bool { @has_been_pressed or click.click_count == 0 }

  <section id="receipt" class="receipt" tabindex="-1" aria-labelledby="receipt-title">
    <div class="prize">
      <IssueStamp issue={game.puzzle.issue}/>
      <Postmark/>
    </div>
    <h2 id="receipt-title">
      if @next is none { "The day's work is done!" } else { "Everyone is served!" }
    </h2>
    <p>"“{game.puzzle.issue.title}” is in your album."</p>
    <ul>
      <li>{@sheets_used}</li>
      <li>{@hints_taken}</li>
      <li>"{@special_count} of {game.counter.sales.size} words on theme"</li>
    </ul>
    <div class="row" on.pointerdown={@has_been_pressed = true}>
      <button on.click={if began_here(event) { copy_result() }}>
        <Icon name={icons.copy_icon}/>"Copy result"
      </button>
      if @next is some(shift) {
        <button class="primary" on.click={if began_here(event) { game.open_shift(shift) }}>
          "{shift.title} sheet"<Icon name={icons.arrow_right}/>
        </button>
      }
    </div>
  </section>
}

view Postmark() {
  <svg class="postmark" viewBox="0 0 190 100" aria-hidden="true">
    <circle cx="50" cy="50" r="47"/>
    <circle cx="50" cy="50" r="42"/>
    <text x="50" y="35">"ALL"</text>
    <text x="50" y="55" class="day">"{game.date}"</text>
    <text x="50" y="74">"SERVED"</text>
    for y in 29..=71 by 14 { <path d="M 102 {y} q 11 -8 21 0 t 21 0 t 21 0 t 21 0"/> }
  </svg>
}
