import ./forecast { forecast }
import ./hours { at, usual_hours }
import ./samples { list_of }

test "the time to offer is a quarter hour, at least five minutes before the case is due" {
  now = at(10, 0)
  offers =
    forecast(list_of([3, 1, 5, 60, 1]), now).map(slot => come_back_time(slot, usual_hours, now))
  expect offers == [none, none, at(10, 15), at(10, 30), at(16, 0)]
}
