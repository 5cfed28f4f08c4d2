import locale
import widgets/tabs
import ./board { Board }
import ./game
import ./puzzle { Shift }

view Page() {
  <div class="office">
    <header class="masthead">
      <h1>"Tear Along the " <em>"Perforations"</em></h1>
      <p class="date">{locale.date(game.date, style: :long)}</p>
    </header>
    <main>
      <tabs.Tabs
        id="shifts"
        aria-label="The day's sheets"
        items={Shift.all}
        selected={game.shift}
        on.select={game.open_shift(value)}
      >
        view label(shift) { {shift.title} }
      </tabs.Tabs>
      <tabs.Panel id="shifts" class="desk">
        <Blotter/>
      </tabs.Panel>
    </main>
  </div>
}

view Blotter() {
  <section class="blotter" aria-labelledby="issue">
    <header>
      <h2 id="issue"><small>"Special issue"</small> {game.puzzle.issue.title}</h2>
    </header>
    <Board/>
  </section>
}
