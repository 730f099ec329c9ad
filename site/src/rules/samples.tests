// Lists for the rules' tests to work on.
import ./cases { Notice }
import ./court_list { CourtList }
import ./hours { usual_hours }

// A list with a waiting case for each of these estimates, numbered from 1.
pub fn list_of(estimates: [Size]) -> CourtList {
  var list = CourtList(usual_hours)
  for strokes in estimates { list.apply(:add_case("R v Ash", "Bail", strokes), 0) }

  list
}

pub type Estimate = Int where 1 <= it <= 20
pub type Daytime = Int where 540 <= it <= 1020

// A waiting case's strokes, the time that it was given, and its notice if it's on call.
pub type Party = (Estimate, Daytime?, Notice?)

pub fn list_with(parties: [Party]) -> CourtList {
  var list = list_of(parties.map(party => party.0))
  for i, (_, told, notice) in parties {
    if told is some(time) { list.apply(:on_case(i + 1, :send_away(time)), 0) }
    if notice is some(minutes) { list.apply(:on_case(i + 1, :go_on_call(minutes)), 0) }
  }

  list
}
