import ./court_list { CourtList }
import ./hours { usual_hours }

// A list with a waiting case for each of these estimates, numbered from 1.
pub fn list_of(estimates: [Size]) -> CourtList {
  var list = CourtList(usual_hours)
  for strokes in estimates { list.apply(:add_case("R v Ash", "Bail", strokes), 0) }

  list
}
