import ./helpers { cell, orchard }

test "marks that only a damaged save could hold don't fill an order" {
  counter = Counter(orchard())
  pear = [cell(0, 0), cell(1, 0), cell(0, 1), cell(1, 1)]
  expect on(pear, 1, counter, :orchard) == :would_do("PEAR")

  // PEAR is too long for the first customer, and PEEP would take two of the stamps twice.
  expect on(pear, 0, counter, :orchard) is none
  expect on([cell(0, 0), cell(1, 0), cell(1, 0), cell(0, 0)], 1, counter, :orchard) is none
}
