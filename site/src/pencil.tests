import ./helpers { cell, orchard, path }

fn mark(customer: Int, column: Int, row: Int) -> Mark {
  Mark { customer, stamp: cell(column, row) }
}

test "a customer gets no more marks than they want letters" {
  var marks = List<Mark>()
  for column in 0..4 {
    expect add(edit marks, mark(0, column, 0), Counter(orchard())) == (column < 3)
  }

  expect stamps_for(marks, 0) == [cell(0, 0), cell(1, 0), cell(2, 0)]
}

test "marks on sold stamps are hidden, and give way to new ones" {
  var counter = Counter(orchard())
  counter.tear(path(2, 0, "DDLL"))
  counter.sell(1, cell(0, 0), "PEAR")
  var marks: List<Mark> = [mark(0, 0, 0), mark(0, 1, 0), mark(0, 2, 0), mark(1, 3, 0)]
  expect showing(marks, counter) == [mark(0, 2, 0)]
  expect add(edit marks, mark(0, 3, 0), counter)
  expect marks == [mark(0, 2, 0), mark(0, 3, 0)]
}

test "a withdrawn clue's marks are rubbed out, unless the player has added to them" {
  clue = [cell(0, 0), cell(1, 0), cell(2, 0)]
  var marks: List<Mark> = [mark(0, 0, 0), mark(0, 0, 1), mark(1, 1, 0)]
  withdraw(edit marks, 0, clue)
  expect marks.size == 3
  rub_out(edit marks, cell(0, 1))
  withdraw(edit marks, 0, clue)
  expect marks == [mark(1, 1, 0)]
}
