import ./hours { at, usual_hours }
import ./samples { list_of }

fn released(list: CourtList, now: Minute) -> List<Int> {
  release_on_offer(list, now)?.numbers else []
}

test "a list with nobody after lunch has nobody to release" {
  expect release_on_offer(list_of([]), at(11, 0)) is none
  expect release_on_offer(list_of([1, 40]), at(11, 0)) is none
}

test "a case that starts in the last minute before lunch stays" {
  list = list_of([1, 1, 1])
  expect released(list, at(12, 54)) == [3]
  expect released(list, at(12, 55)) == [2, 3]
}

test "the numbers are lowest first, whatever the order, and on both sides of the heavy rule" {
  var list = list_of([1, 1, 60])
  list.apply(:move(3, 1), at(13, 0))
  expect released(list, at(13, 0)) == [1, 2, 3]
}

test "a time during lunch is put back, and one that's as late as its end stands" {
  var list = list_of([1])
  (told, is_released) =
    each((at(12, 59), false), (at(13, 0), true), (at(13, 59), true), (at(14, 0), false))
  list.apply(:on_case(1, :send_away(told)), at(11, 0))
  expect released(list, at(11, 0)).has(1) == is_released
}

test "it's offered until lunch ends" {
  expect released(list_of([1]), at(13, 59)) == [1]
  expect release_on_offer(list_of([1]), each(at(14, 0), at(23, 59))) is none
}

test "it needs a lunch, and the court to be sitting at the minute when that ends" {
  var list = list_of([1, 1])
  (hours, is_offered) = each(
    (Hours { ..usual_hours, lunch_starts: at(13, 59) }, true),
    (Hours { ..usual_hours, lunch_starts: at(14, 0) }, false),
    (Hours { ..usual_hours, rises: at(14, 1) }, true),
    (Hours { ..usual_hours, rises: at(14, 0) }, false),
    (Hours { ..usual_hours, opens: at(14, 0) }, true),
    (Hours { ..usual_hours, opens: at(14, 1) }, false),
  )

  list.apply(:set_hours(hours), 0)
  expect released(list, at(13, 59)).has(2) == is_offered
}
