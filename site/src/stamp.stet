// The drawing of one stamp, with its top left at the origin.
import icons { Icon }
import ./design
import ./grid { Direction }
import ./issues { Issue }
import ./layout { stamp_height, stamp_width }

const hole_spacing = 20.0
const hole_radius = 4.5

// A torn side is drawn this much shorter, so that a tear shows even where the pieces interlock.
const torn_loss = 4.0

pub view Stamp(letter: u8, issue: Issue, torn_sides: [Direction]) {
  <Paper torn_sides={torn_sides}/>
  <Print issue={issue} is_bright={is_vowel(letter)}>
    <text class="letter" x="50" y="71">"{Char(letter)}"</text>
    <g class="emblem" transform="translate(42 89.5) scale(0.67)">
      <Icon name={design.of(issue).emblem}/>
    </g>
    <path class="rule" d="M 20 96 H 37 M 63 96 H 80 M 25 99.5 H 37 M 63 99.5 H 75"/>
  </Print>
}

// A stamp for a line of text, which leaves out the finer engraving.
pub view SmallStamp(letter: u8, issue: Issue) {
  <svg class="small" viewBox="0 0 {stamp_width} {stamp_height}">
    <Paper torn_sides={[]}/>
    <g class="print" class.bright={is_vowel(letter)} style.--hue={hue(issue, is_vowel(letter))}>
      <rect class="panel" x="12" y="12" width="76" height="96"/>
      <text class="letter" x="50" y="84">"{Char(letter)}"</text>
    </g>
  </svg>
}

// The stamp that's won by clearing a sheet, which has the issue's emblem in place of a letter.
pub view IssueStamp(issue: Issue) {
  <svg class="prize" viewBox="0 0 {stamp_width} {stamp_height}" aria-hidden="true">
    <Paper torn_sides={[]}/>
    <Print issue={issue} is_bright={Int(issue) % 2 == 0}>
      <g class="emblem" transform="translate(32 36) scale(1.5)">
        <Icon name={design.of(issue).emblem}/>
      </g>
      <text class="caption" x="50" y="100">"POSTAGE"</text>
    </Print>
  </svg>
}

fn is_vowel(letter: u8) -> Bool { "AEIOU".has(letter) }

fn hue(issue: Issue, is_bright: Bool) -> Int {
  if is_bright { design.of(issue).vowel_hue } else { design.of(issue).hue }
}

view Paper(torn_sides: [Direction]) {
  <path class="paper" d={outline(torn_sides)}/>
}

view Print(issue: Issue, is_bright: Bool, children: view()) {
  <g class="print" class.bright={is_bright} style.--hue={hue(issue, is_bright)}>
    <rect class="panel" x="12" y="12" width="76" height="96"/>
    <rect class="rule" x="15" y="15" width="70" height="90"/>
    <path class="corners" d="M 15 15 h 11 l -11 11 Z M 85 15 h -11 l 11 11 Z"/>
    <ellipse class="beads" cx="50" cy="54" rx="30.5" ry="33"/>
    <ellipse class="oval" cx="50" cy="54" rx="27.5" ry="30"/>
    children()
  </g>
}

// Goes clockwise round the paper. Each side has half of every hole, and each corner a quarter.
fn outline(torn_sides: [Direction]) -> Text {
  (left, right) = (loss(torn_sides, :left), stamp_width - loss(torn_sides, :right))
  (top, bottom) = (loss(torn_sides, :up), stamp_height - loss(torn_sides, :down))
  r = hole_radius
  var path = "M {left + r} {top}"
  for x in holes(stamp_width) { path.add(" H {x - r}" + bite(2.0 * r, 0.0)) }
  path.add(" H {right - r}" + bite(r, r))
  for y in holes(stamp_height) { path.add(" V {y - r}" + bite(0.0, 2.0 * r)) }
  path.add(" V {bottom - r}" + bite(-r, r))
  for x in reverse holes(stamp_width) { path.add(" H {x + r}" + bite(-2.0 * r, 0.0)) }
  path.add(" H {left + r}" + bite(-r, -r))
  for y in reverse holes(stamp_height) { path.add(" V {y + r}" + bite(0.0, -2.0 * r)) }
  path + " V {top + r}" + bite(r, -r) + " Z"
}

fn loss(torn_sides: [Direction], side: Direction) -> F64 {
  if torn_sides.has(side) { torn_loss } else { 0.0 }
}

// The middles of the holes along a side, apart from those at its ends.
fn holes(length: F64) -> List<F64> {
  count = (length / hole_spacing).to_int_clamped(1, 99) - 1
  List.filled_by(count, at => F64(at + 1) * hole_spacing)
}

fn bite(dx: F64, dy: F64) -> Text { " a {hole_radius} {hole_radius} 0 0 0 {dx} {dy}" }
