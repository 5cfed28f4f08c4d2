// The line of customers, each with an envelope that needs stamps.
import ./advice
import ./clues { WordClue }
import ./game
import ./grid { Cell }
import ./outline
import ./pencil
import ./people { Person, Portrait }
import ./prospects { Offer }
import ./stamp { SmallStamp }

pub view Queue() {
  live orders = game.puzzle.sheet.orders

  <section class="queue" aria-labelledby="queue-title">
    <header>
      <h2 id="queue-title">"The queue"</h2>
      <p>"{game.counter.sales.size} of {@orders.size} served"</p>
    </header>
    <ol key={(game.date, game.shift)} tabindex="-1">
      for customer, length in @orders key customer {
        <Customer customer={customer} length={length}/>
      }
    </ol>
  </section>
}

view Customer(customer: Int, length: Int) {
  live person = Person.in_queue(game.puzzle.issue, customer)
  live sale = game.counter.sale_to(customer)

  // A waiting customer's card takes the focus when its "Tear off" button goes.
  <li
    class="customer seat-{customer}"
    tabindex={if @sale is none { -1 } else { none }}
    class.served={@sale is not none}
    class.picked={game.pencil_holder == customer}
  >
    <Portrait person={@person} is_happy={@sale is not none}/>
    <h3>{@person.title}</h3>
    if @sale is some(sale) {
      <Stamped word={sale.word}/>
    } else {
      <Waiting customer={customer} length={length} name={@person.title}/>
    }
  </li>
}

view Waiting(customer: Int, length: Int, name: Str) {
  live marked = pencil.stamps_for(game.marks, customer)
  live letters = game.puzzle.sheet.letters_at(@marked)
  live said = advice.remark_of(customer)
  live offers = game.offers.filter(offer => offer.customer == customer)

  // The whole card picks up the customer's pencil. The tray has buttons that do the same.
  <div class="cover" role="presentation" on.click={game.pick_pencil(customer)}></div>
  <p class="remark">{@said?.text() else "A word of {length} letters, please."}</p>
  if not @offers.is_empty() {
    <div class="offers">
      for offer in @offers key (offer.piece.cells[0].column, offer.piece.cells[0].row) {
        <button class="sell" on.click={sell(offer)}>"Sell {offer.word}"</button>
      }
    </div>
  } else {
    <div class="spaces">
      for at in 0..length {
        <span class="space" class.penciled={at < @letters.size}>
          if @letters.get(at) is some(letter) { "{Char(letter)}" }
        </span>
      }
    </div>
  }
  if @offers.is_empty() or game.wishes[customer].told != :nothing {
    <WordClue customer={customer} name={name} can_ask={@offers.is_empty()}/>
  }
  if @said is some(:would_do(word)) and not outline.are_a_piece(@marked, game.counter) {
    <TearOff customer={customer} marked={@marked} word={word}/>
  }
}

view TearOff(customer: Int, marked: [Cell], word: Str) {
  if outline.tear_around(marked, game.counter) is none {
    <small class="out-of-reach">"Takes more than one tear"</small>
  } else {
    <button class="tear-off" on.click={game.tear_off(customer, marked)}>"Tear off {word}"</button>
  }
}

// On a phone the receipt is far above the queue, so the last sale leads back to it.
fn sell(offer: Offer) {
  game.sell(offer)
  if game.counter.is_cleared() { Window.focus("receipt") }
}

view Stamped(word: Text) {
  live is_special = game.puzzle.issue.words().has(word)

  <p class="remark">
    if @is_special { "Just the thing!" } else { "That will do nicely." }
  </p>
  <div class="spaces" role="img" aria-label={word}>
    for at, letter in word.bytes key at {
      <span class="stuck" style.--place={at}>
        <SmallStamp letter={letter} issue={game.puzzle.issue}/>
      </span>
    }
  </div>
  <svg class="postmark" viewBox="0 0 110 60" aria-hidden="true">
    <circle cx="80" cy="30" r="27"/>
    <circle cx="80" cy="30" r="23"/>
    for y in 20..=40 by 10 { <path d="M 2 {y} q 6 -5 12 0 t 12 0 t 12 0 t 12 0"/> }
    <text x="80" y="35">"PAID"</text>
  </svg>
}
