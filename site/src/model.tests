// A slow, plain model of ways, written from the rules in README.md. It tries every legal tear, and
// shares nothing with the search.
import ./counter { Counter }
import ./grid { Cell }
import ./issues { Issue }
import ./piece { Piece }
import ./prospects { best_word }
import ./sheet { Sheet }

// A group of stamps, by their places in reading order.
pub type Group = List<Int>

pub fn group_of(cells: [Cell], sheet: Sheet) -> Group {
  cells.map(cell => Int(cell.row) * sheet.columns + cell.column).sorted()
}

// It remembers its answers, and they hold for every copy of its sheet.
pub type Model {
  sheet: Sheet,
  issue: Issue,
  words: Map<List<u8>, Text?> = Map(),
  endings: Map<Group, List<List<Group>>> = Map(),
}

pub fn Model.new(sheet: Sheet, issue: Issue) -> Model { Model { sheet, issue } }

pub fn Model.word_for(edit self, group: Group) -> Text? {
  letters = group.map(at => @sheet.letters[at]).sorted()
  if not @words.has(letters) { @words[letters] = best_word(letters, @issue) }
  @words[letters]
}

// Each way that clears the counter, as the group that every waiting customer gets.
pub fn Model.ways(edit self, counter: Counter) -> List<Map<Int, Group>> {
  var all: List<List<Group>> = [[]]
  for piece in counter.pieces { all = @joined(all, @endings_of(piece)) }

  all.flat_map(groups => dealings(groups, counter.waiting(), @sheet))
}

// Each set of words that the piece can end up as, by any tears at all.
fn Model.endings_of(edit self, piece: Piece) -> List<List<Group>> {
  whole = group_of(piece.cells, @sheet)
  if @endings.get(whole) is some(known) { return known }
  var found = Set<List<Group>>()
  if @sheet.orders.has(whole.size) and @word_for(whole) is not none { found.add([whole]) }

  // No customer wants fewer than three letters.
  tears = if whole.size < 6 { [] } else { piece.tears(@sheet.max_turns) }
  for path in tears {
    (first, second) = piece.tear(path, @sheet.max_turns) catch _ {
      panic("a listed tear was refused")
    }

    (smaller, larger) = if first.size() < second.size() { (first, second) } else { (second, first) }
    of_smaller = @endings_of(smaller)
    if of_smaller.is_empty() { continue }
    of_larger = @endings_of(larger)
    for groups in @joined(of_smaller, of_larger) { found.add(groups) }
  }

  @endings[whole] = found.keys()
  found.keys()
}

// One of each, so long as the queue has orders for them all.
fn Model.joined(self, these: [List<Group>], those: [List<Group>]) -> List<List<Group>> {
  these.flat_map(one => those.map(other => (one + other).sorted())).filter(groups => {
    groups.all(
      group => groups.count(it => it.size == group.size)
        <= @sheet.orders.count(it => it == group.size)
    )
  })
}

fn dealings(groups: [Group], waiting: [Int], sheet: Sheet) -> List<Map<Int, Group>> {
  customer = waiting.first() else return if groups.is_empty() { [Map()] } else { [] }
  var found = List<Map<Int, Group>>()
  for group in groups.filter(it => it.size == sheet.orders[customer]) {
    for rest in dealings(groups.filter(it => it != group), waiting[1..], sheet) {
      var dealing = rest
      dealing[customer] = group
      found.push(dealing)
    }
  }

  found
}

// Whether the unsold pieces could be shared out into connected words, with these among them.
pub fn Model.can_share(edit self, counter: Counter, plan: Map<Int, List<Cell>>) -> Bool {
  for _, cells in plan {
    if not @is_word(cells, counter) { return false }
  }

  unsold = counter.pieces.flat_map(piece => piece.cells)
  @can_share_rest(
    unsold.filter(cell => not plan.any((_, cells) => cells.has(cell))),
    counter.waiting().filter(customer => not plan.has(customer)),
    counter,
  )
}

fn Model.can_share_rest(edit self, loose: [Cell], waiting: [Int], counter: Counter) -> Bool {
  customer = waiting.first() else return loose.is_empty()
  for cells in choices(loose, @sheet.orders[customer]) {
    if @is_word(cells, counter)
        and @can_share_rest(loose.filter(it => not cells.has(it)), waiting[1..], counter) {
      return true
    }
  }

  false
}

fn Model.is_word(edit self, cells: [Cell], counter: Counter) -> Bool {
  piece.hang_together(cells)
    and counter.pieces.any(it => cells.all(cell => it.has(cell)))
    and @word_for(group_of(cells, @sheet)) is not none
}

fn choices(cells: [Cell], count: Int) -> List<List<Cell>> {
  if count == 0 { return [[]] }
  if cells.size < count { return [] }
  choices(cells[1..], count - 1).map(rest => [cells[0]] + rest) + choices(cells[1..], count)
}
