// A proof of what becomes of a piece if its sheet goes on to be cleared. Each waiting customer gets
// either their whole order from it or nothing, and those shares use it up. `now` is the counter
// that the piece is on, and `end` is the cleared one.
import ./counter { Counter, Sale, fills_order }
import ./grid { Cell }
import ./piece { Piece }

// Play could go on from `now` to clear the sheet, as `end`.
pub spec fn leads_to_clearing(now: Counter, end: Counter) -> Bool {
  end.follows(now) and end.pieces.is_empty()
}

// How many stamps the two have in common.
spec fn overlap(one: [Cell], other: [Cell]) -> Int { one.sum(cell => other.count_of(cell)) }

// How many of the piece's stamps go to the customer.
pub spec fn share(piece: Piece, end: Counter, customer: Int) -> Int {
  end.sales.sum(sale => if sale.customer == customer {
    overlap(piece.cells, sale.piece.cells)
  } else {
    0
  })
}

pub proof fn shares_use_it_up(piece: Piece, now: Counter, end: Counter, waiting: [Int]) {
  require now.pieces.has(piece), leads_to_clearing(now, end)
  require every customer: Int {
    waiting.count_of(customer) == if now.is_waiting(customer) { 1 } else { 0 }
  }

  claim waiting.sum(customer => share(piece, end, customer)) == piece.cells.size

  prove every sale in end.sales {
    overlap(piece.cells, sale.piece.cells) == waiting.sum(customer => if sale.customer == customer {
      overlap(piece.cells, sale.piece.cells)
    } else {
      0
    })
  } by {
    is_all_in_or_all_out(piece, now, end, sale)
  }

  sum_by_rows_or_columns(
    waiting,
    end.sales,
    (customer, sale) => if sale.customer == customer {
      overlap(piece.cells, sale.piece.cells)
    } else {
      0
    },
    customer => share(piece, end, customer),
    sale => overlap(piece.cells, sale.piece.cells),
  )
  sales_use_it_up(piece, now, end)
}

proof fn sales_use_it_up(piece: Piece, now: Counter, end: Counter) {
  require now.pieces.has(piece), leads_to_clearing(now, end)
  claim end.sales.sum(sale => overlap(piece.cells, sale.piece.cells)) == piece.cells.size

  sum_by_rows_or_columns(
    piece.cells,
    end.sales,
    (cell, sale) => sale.piece.cells.count_of(cell),
    _ => 1,
    sale => overlap(piece.cells, sale.piece.cells),
  )
}

// A sale has none of the piece's stamps, or else it's still to come and has no others.
proof fn is_all_in_or_all_out(piece: Piece, now: Counter, end: Counter, sale: Sale) {
  require now.pieces.has(piece), end.follows(now), end.sales.has(sale)
  claim overlap(piece.cells, sale.piece.cells) == 0
    or now.is_waiting(sale.customer)
      and overlap(piece.cells, sale.piece.cells) == sale.piece.cells.size
      and every cell in sale.piece.cells { piece.cells.has(cell) }

  if piece.cells.first_where(cell => sale.piece.cells.has(cell)) is some(common)
      and end.sales.find(sale) is some(at) {
    if at < now.sales.size {
      prove now.sales.sum(it => it.piece.cells.count_of(common)) >= 1
      prove now.pieces.sum(it => it.cells.count_of(common)) >= 1
    }

    prove now.is_waiting(sale.customer)
    prove every one, whole in now.pieces {
      every other, also in now.pieces {
        if whole.has(common) and also.has(common) { one == other }
      }
    } by {
      counter.is_in_one_piece(now, common, one, other)
    }

    prove counter.lies_within(sale.piece, now.pieces)
    overlaps_both_ways(piece.cells, sale.piece.cells)
    sum_bounds(sale.piece.cells, cell => piece.cells.count_of(cell), 1, 1)
  }
}

proof fn overlaps_both_ways(one: [Cell], other: [Cell]) {
  claim overlap(one, other) == overlap(other, one)
}

// A customer whose share is the whole piece could have bought it as it is.
pub proof fn is_an_order_or_nothing(piece: Piece, now: Counter, end: Counter, customer: Int) {
  require now.pieces.has(piece), end.follows(now), now.is_waiting(customer)
  claim share(piece, end, customer) >= 0
  claim share(piece, end, customer) == 0
    or share(piece, end, customer) == now.sheet.orders[customer]
  claim if share(piece, end, customer) >= piece.cells.size {
    any sale in end.sales { fills_order(now.sheet, customer, piece, sale.word) }
  }

  if end.sales.find_where(sale => sale.customer == customer) is some(at) {
    sale = end.sales[at]
    is_all_in_or_all_out(piece, now, end, sale)
    prove fills_order(now.sheet, customer, sale.piece, sale.word)
    if share(piece, end, customer) >= piece.cells.size { has_the_same_stamps(piece, sale.piece) }
  }
}

proof fn has_the_same_stamps(whole: Piece, part: Piece) {
  require overlap(whole.cells, part.cells) >= whole.cells.size
  require every cell in part.cells { whole.cells.has(cell) }
  claim is_permutation(whole.cells, part.cells)
}
