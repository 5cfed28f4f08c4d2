// A proof that a tear leaves no more than two parts. The stamps along its left bank stay joined to
// each other, and so do those along its right. Every part reaches one bank or the other, since the
// piece was connected.
import ./grid { Cell, Corner, covers, lies_between, runs_between }
import ./piece { Piece, are_joined, is_connected, is_tear }

// Some of the piece's stamps, which the tear leaves joined to none of the others.
pub spec fn is_part(part: [Cell], piece: Piece, path: [Corner]) -> Bool {
  (every cell in part { piece.cells.has(cell) }) and every a in part {
    every b in piece.cells {
      if are_joined(a, b, path) { part.has(b) }
    }
  }
}

// Whether the part has the stamp on the left of a step. Its right is the left of the step back.
pub spec fn has_left_of(part: [Cell], from: Corner, to: Corner) -> Bool {
  covers(
    part,
    if to.x < from.x or to.y < from.y { from.x - 1 } else { from.x },
    if to.x > from.x or to.y < from.y { from.y - 1 } else { from.y },
  )
}

// A part that isn't the whole piece has a stamp beside the tear's first step.
pub proof fn reaches_a_bank(
  part: [Cell],
  piece: Piece,
  path: [Corner],
  max_turns: Int,
  inside: Cell,
  outside: Cell,
) {
  require is_tear(piece, path, max_turns), is_part(part, piece, path)
  require part.has(inside), piece.cells.has(outside), not part.has(outside)
  claim has_left_of(part, path[0], path[1]) or has_left_of(part, path[1], path[0])

  if not has_left_of(part, path[0], path[1]) and not has_left_of(part, path[1], path[0]) {
    prove every at in 1..path.size {
      not has_left_of(part, path[at - 1], path[at])
        and not has_left_of(part, path[at], path[at - 1])
    } by {
      follows_the_banks(part, piece, path, max_turns, at)
    }

    prove every a in part {
      every b in piece.cells {
        if a.touches(b) { not runs_between(path, a, b) }
      }
    }

    has_all_or_none(part, piece.cells, piece.cells.size)
  }
}

pub proof fn has_all_or_none(part: [Cell], cells: [Cell], count: Int) {
  require is_connected(cells), 0 <= count <= cells.size
  require every a in part {
    every b in cells {
      if a.touches(b) { part.has(b) }
    }
  }

  claim every at in 0..count { part.has(cells[at]) == part.has(cells[0]) }

  if count > 0 { has_all_or_none(part, cells, count - 1) }
}

// A part has all of a bank or none of it.
proof fn follows_the_banks(part: [Cell], piece: Piece, path: [Corner], max_turns: Int, at: Int) {
  require is_tear(piece, path, max_turns), is_part(part, piece, path), 1 <= at < path.size
  claim has_left_of(part, path[at - 1], path[at]) == has_left_of(part, path[0], path[1])
  claim has_left_of(part, path[at], path[at - 1]) == has_left_of(part, path[1], path[0])

  if at > 1 {
    follows_the_banks(part, piece, path, max_turns, at - 1)
    goes_round_a_corner(part, piece, path, max_turns, at - 1)
  }
}

proof fn goes_round_a_corner(part: [Cell], piece: Piece, path: [Corner], max_turns: Int, at: Int) {
  require is_tear(piece, path, max_turns), is_part(part, piece, path), 1 <= at < path.size - 1
  claim has_left_of(part, path[at - 1], path[at]) == has_left_of(part, path[at], path[at + 1])
  claim has_left_of(part, path[at], path[at - 1]) == has_left_of(part, path[at + 1], path[at])

  (before, here, after) = (path[at - 1], path[at], path[at + 1])
  prove before.is_next_to(here) and here.is_next_to(after)
  upper_left = Cell { column: here.x - 1, row: here.y - 1 }
  upper_right = Cell { column: here.x, row: here.y - 1 }
  lower_left = Cell { column: here.x - 1, row: here.y }
  lower_right = Cell { column: here.x, row: here.y }
  stay_together(part, piece, path, max_turns, at, upper_left, upper_right)
  stay_together(part, piece, path, max_turns, at, upper_left, lower_left)
  stay_together(part, piece, path, max_turns, at, upper_right, lower_right)
  stay_together(part, piece, path, max_turns, at, lower_left, lower_right)
}

// A tear only passes a corner once, so it only parts the stamps there by its way in and its way
// out.
proof fn stay_together(
  part: [Cell],
  piece: Piece,
  path: [Corner],
  max_turns: Int,
  at: Int,
  a: Cell,
  b: Cell,
) {
  require is_tear(piece, path, max_turns), is_part(part, piece, path), 1 <= at < path.size - 1
  require piece.cells.has(a), piece.cells.has(b), a.touches(b)
  require a.has_corner(path[at]), b.has_corner(path[at])
  claim part.has(a) == part.has(b)
    or lies_between(path[at - 1], path[at], a, b)
    or lies_between(path[at], path[at + 1], a, b)

  prove every other in 0..path.size {
    if path[other] == path[at] { other == at }
  }

  prove runs_between(path, a, b) == runs_between(path, b, a)
}

pub proof fn leaves_no_third_part(
  first: [Cell],
  second: [Cell],
  rest: [Cell],
  piece: Piece,
  path: [Corner],
  max_turns: Int,
) {
  require is_tear(piece, path, max_turns), first.size > 0, second.size > 0
  require is_part(first, piece, path), is_part(second, piece, path), is_part(rest, piece, path)
  require every cell: Cell {
    first.count_of(cell) + second.count_of(cell) + rest.count_of(cell) <= 1
  }

  claim rest.size == 0

  if rest.size > 0 {
    prove every cell in first { not second.has(cell) and not rest.has(cell) }
    prove every cell in second { not rest.has(cell) }
    reaches_a_bank(first, piece, path, max_turns, first[0], second[0])
    reaches_a_bank(second, piece, path, max_turns, second[0], first[0])
    reaches_a_bank(rest, piece, path, max_turns, rest[0], first[0])
  }
}
