import ./hours { at }

fn on(date: Str, minute: Minute) -> LocalTime {
  LocalTime { date: Date.parse(date) else panic("that isn't a date"), minute }
}

// An hour's case was called on at ten past four on March 1.
fn part_heard() -> Notebook {
  var notebook = Notebook(on("2027-03-01", at(16, 10)))
  notebook.own.tap(:add_case("R v Ash", "Trial", 12))
  notebook.own.tap(:on_case(1, :call_on))
  notebook
}

test "a list stops on any other date, earlier or later, and goes on when its own comes back" {
  var notebook = part_heard()
  notebook.follow_clock(on(each("2027-02-28", "2027-03-02", "1970-01-01", "9999-03-01"), at(11, 0)))
  expect notebook.own.now == at(23, 59)
  notebook.follow_clock(on("2027-03-01", at(16, 10)))
  expect notebook == part_heard()
}

test "a hearing that's left on overnight spends its strokes only until the court rises" {
  var notebook = part_heard()
  morning = on("2027-03-02", at(9, 0))
  notebook.follow_clock(morning)
  notebook.start_own_day(morning, carries_over: true)
  expect notebook.own.list().minutes_owed(notebook.own.now) == 40
}
