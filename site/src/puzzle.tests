fn day(text: Str) -> Date { Date.parse(text) else panic("that isn't a date") }

// A Puzzle can't be made unless its plan clears the sheet, so these only have to make some.
test "every queue of every shift can be cut from its sheet, in every issue" {
  set_time_limit(2m)
  shift = each(Shift.all)
  orders = each(shift.queues())
  var rng = random.new(1)
  for issue in Issue.all {
    puzzle = make(issue, shift, orders, edit rng)
    expect puzzle.answers.map(answer => Int(answer.word.size)) == orders
    expect puzzle.answers.all(answer => issue.words().has(answer.word))
    expect Set.of(puzzle.answers.map(answer => answer.word)).size == orders.size
  }
}

test "there are sheets for dates long ago and far ahead" {
  date = day(each("0001-01-01", "1969-12-31", "2028-02-29", "9999-12-31"))
  shift = each(Shift.all)
  expect Puzzle.daily(date, shift).tears.size == shift.queues()[0].size - 1
}

test "a day's three sheets are from different issues, and the next day's are new" {
  first_day = day("2027-01-01")
  date = first_day.plus_days(each(0..16)) else panic("that's a date")
  issues = Shift.all.map(shift => Puzzle.daily(date, shift).issue)
  expect Set.of(issues).size == 3
  next = date.plus_days(1) else panic("that's a date")
  expect Puzzle.daily(date, :morning).sheet != Puzzle.daily(next, :morning).sheet
}
