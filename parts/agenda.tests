type Day = Int where 0 <= it <= 9

test "the entries that are due are those whose periods have the day, in the order given" (
  dates: List<(Day, Day)>,
  days: List<Day>,
) {
  var agenda = Agenda(dates.map(((from, until)) => Period { from, until }))
  for day in days.sorted() {
    agenda.turn_to(day)
    expect agenda.due
      == List.filled_by(dates.size, at => Size(at)).filter(at => dates[at].0 <= day < dates[at].1)
  }
}

test "the day before an age is due just once, and never for age 0" {
  var agenda = Agenda([day_before(2), day_before(0), day_before(1 << 56), day_before(1)])
  var due = List<List<Size>>()
  for day in [0, 1, 2, (1 << 56) - 1] {
    agenda.turn_to(Size(day))
    due.push(agenda.due)
  }

  expect due == [[3], [0], [], [2]]
}
