import ./hours { at, usual_hours }

fn after(strokes: Size, changes: [(Minute, Change)]) -> Case {
  var case = Case { number: 1, name: "R v Ash", matter: "Bail", strokes }
  for (time, change) in changes { case.apply(change, usual_hours, time) }

  case
}

fn marks(case: Case, now: Minute) -> (Int, Int, Int, Int) {
  tally = case.tally(usual_hours, now)
  (tally.spent, tally.unspent, tally.struck, tally.overrun)
}

test "a stroke is spent once all five of its minutes have been sat" {
  case = after(4, [(at(10, 0), :call_on)])
  expect marks(case, at(10, 4)) == (0, 4, 0, 0)
  expect marks(case, at(10, 5)) == (1, 3, 0, 0)
  expect marks(case, at(10, 31)) == (4, 0, 0, 2)
}

test "no stroke is spent over lunch" {
  expect marks(after(4, [(at(12, 55), :call_on)]), at(14, 4)) == (1, 3, 0, 0)
}

test "ending early strikes off the remainder" {
  case = after(6, [(at(10, 0), :call_on), (at(10, 12), :finish)])
  expect marks(case, at(15, 0)) == (2, 0, 4, 0)
}

test "a stroke on an overrun inks in the time that was taken, and leaves one to spend" {
  case = after(2, [(at(10, 0), :call_on), (at(10, 22), :add_stroke)])
  expect marks(case, at(10, 22)) == (4, 1, 0, 0)
}

test "a part-heard case picks up where it stopped" {
  case = after(4, [
    (at(10, 0), :call_on),
    (at(10, 8), :stand_down),
    (at(11, 0), :mark_ready),
    (at(11, 30), :call_on),
  ])
  expect case.minutes_to_go(usual_hours, at(11, 32)) == 10
  expect marks(case, at(11, 32)) == (2, 2, 0, 0)
}

test "a party can't be called on until the time that they were given" {
  sent = (at(10, 0), Change.send_away(at(11, 0)))
  expect after(1, [sent, (at(10, 59), :call_on)]) fails :party_is_away
  expect after(1, [sent, (at(11, 0), :call_on)]).is_being_heard()
}

test "changes that make no sense are refused" {
  called = (at(10, 0), Change.call_on)
  expect after(1, [(at(10, 0), :send_away(at(9, 59)))]) fails :time_has_passed
  expect after(1, [called, (at(10, 5), :remove_stroke)]) fails :no_stroke_left
  expect after(1, [called, called]) fails :case_has_moved_on
  expect after(1, [(at(10, 0), :adjourn), (at(10, 0), :add_stroke)]) fails :case_has_moved_on
}

test "renaming a part-heard case changes nothing but its name" {
  called = (at(10, 0), Change.call_on)
  renamed = after(6, [called, (at(10, 12), :rename("R v Birch", "Plea"))])
  expect renamed == Case { ..after(6, [called]), name: "R v Birch", matter: "Plea" }
  expect marks(renamed, at(10, 12)) == (2, 4, 0, 0)
}

test "a case that's put back gets the strokes that were struck off, and not those that it spent" {
  stop = each(Change.finish, Change.adjourn)
  case = after(6, [(at(10, 0), :call_on), (at(10, 12), stop), (at(11, 0), :mark_ready)])
  expect marks(case, at(12, 0)) == (2, 4, 0, 0)
}
