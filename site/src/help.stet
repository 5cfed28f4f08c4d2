// How to play.
import widgets/shortcuts { KeyCaps }
import ./stamp { Stamp }

// The short version, which stands beside the day's first sheet.
pub view Basics() {
  <div class="basics">
    <Demonstration/>
    <ol>
      <li>
        <b>"Find"</b>" touching stamps that rearrange into a word. Tap them to try it in pencil."
      </li>
      <li><b>"Tear"</b>" from edge to edge, with only a few turns."</li>
      <li><b>"Sell"</b>" a word to everyone, with no stamps left over."</li>
    </ol>
  </div>
}

pub view Manual() {
  <Basics/>
  <dl>
    <dt>"Tearing"</dt>
    <dd>
      "Drag from a gold dot, or tap it and then each corner in turn. Nothing tears until you let go at "
      "another edge, and you can drag back to change your mind. A tear needn't make a word at once, "
      "and it may come out on the side that it went in."
    </dd>
    <dt>"There's no undo"</dt>
    <dd>"Torn stamps never rejoin. If it goes wrong, take a fresh copy of the same sheet."</dd>
    <dt>"Pencils"</dt>
    <dd>
      "To plan ahead, pick a customer and tap some stamps. They'll say whether those make a word."
    </dd>
    <dt>"Tearing off a word"</dt>
    <dd>
      "When penciled stamps would do, the “Tear off” button on that customer's card tears round them "
      "for you. It's there if one tear can free them within the turns. It sells nothing and is no "
      "hint, so it won't warn you if it spoils the sheet."
    </dd>
    <dt>"Words"</dt>
    <dd>
      "Every sheet can be cleared with words that suit its title, but customers take any word on the "
      "built-in list that's the right length."
    </dd>
    <dt>"Checking"</dt>
    <dd>
      "“Check my work” says whether the sheet can still be cleared, and whether the orders that "
      "you've marked in full would work. If it can't be, you're shown the tear that spoiled it."
    </dd>
    <dt>"Hints"</dt>
    <dd>
      "A customer's light bulb gives a first letter, then the word, and then its stamps. “Show a "
      "tear” draws a good one. They follow your pencil plan if it works, and keep to earlier clues "
      "where they can. A clue that no longer fits is withdrawn when you next ask."
    </dd>
    <dt>"The count"</dt>
    <dd>
      "The receipt counts each clue, shown tear and check as a hint. A check is free to repeat until "
      "your pieces or marks change, and hearing that a copy is spoiled counts once. A clue or a tear "
      "that a sale has put out of sight is free to have again."
    </dd>
    <dt>"Keys"</dt>
    <dd>
      "On the sheet, the arrows move, " <KeyCaps keys="enter"/> " starts and finishes a tear, "
      <KeyCaps keys="escape"/> " drops it, and " <KeyCaps keys="p"/> " uses the pencil."
    </dd>
  </dl>
}

data Sample { letter: u8, x: Int, y: Int }

const cat: List<Sample> = [
  Sample { letter: 'C', x: 0, y: 0 },
  Sample { letter: 'T', x: 100, y: 0 },
  Sample { letter: 'A', x: 0, y: 120 },
]

const hen: List<Sample> = [
  Sample { letter: 'E', x: 200, y: 0 },
  Sample { letter: 'N', x: 100, y: 120 },
  Sample { letter: 'H', x: 200, y: 120 },
]

view Demonstration() {
  <svg viewBox="-56 -66 412 372" role="img" aria-label="A tear with two turns parts CAT from HEN">
    <g class="first"><Samples samples={cat}/><text x="50" y="-14">"CAT"</text></g>
    <g class="second"><Samples samples={hen}/><text x="250" y="278">"HEN"</text></g>
    <path class="tear" d="M 200 0 V 120 H 100 V 240"/>
  </svg>
}

view Samples(samples: [Sample]) {
  for sample in samples key sample.letter {
    <g transform="translate({sample.x} {sample.y})">
      <Stamp letter={sample.letter} issue={:farm} torn_sides={[]}/>
    </g>
  }
}
