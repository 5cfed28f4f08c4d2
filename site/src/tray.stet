// The tray of pencils, which has one for each customer.
import ./game
import ./people { Person }

pub view Tray() {
  <div class="tray" role="group" aria-label="Pencils">
    <small aria-hidden="true">"Pencils"</small>
    for customer, length in game.puzzle.sheet.orders key customer {
      person = Person.in_queue(game.puzzle.issue, customer)
      <button
        class="plain seat-{customer}"
        aria-label="Pencil for {person.title}, {length} letters"
        aria-pressed={game.pencil_holder == customer}
        disabled={not game.counter.is_waiting(customer)}
        on.click={game.pick_pencil(customer)}
      >
        <svg viewBox="0 0 76 30" aria-hidden="true">
          <path class="wood" d="M50 2 L75 15 L50 28 Z"/>
          <path
            class="barrel"
            d="M67 11 L75 15 L67 19 Z M4 2 H50 q4 4 0 8.5 q5 4.5 0 9 q4 4.5 0 8.5 H4 q-3 0 -3 -3 V5 q0 -3 3 -3"
          />
          <path class="shine" d="M3 6 H48"/>
          <text x="29" y="22">"{length}"</text>
        </svg>
      </button>
    }
  </div>
}
