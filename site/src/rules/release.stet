// "Anyone we won't reach before lunch isn't needed till two."
import ./court_list { CourtList, Release }
import ./forecast { forecast }
import ./hours { Hours, Minute }

// Whom a release would send away this minute, or none if it would change nothing.
pub fn release_on_offer(list: CourtList, now: Minute) -> Release? {
  until = try end_of_lunch_to_come(list.hours, now)
  numbers = forecast(list, now)
    .filter(slot => slot.due >= list.hours.lunch_starts and slot.case.can_be_released(until))
    .map(slot => slot.case.number)
  if numbers.is_empty() { none } else { Release { numbers: numbers.sorted(), until } }
}

// When the court will sit again after lunch, or none if it won't, or already has.
fn end_of_lunch_to_come(hours: Hours, now: Minute) -> Minute? {
  time = hours.lunch_ends
  if now < time and hours.lunch_starts < time and hours.is_sitting(time) { time } else { none }
}
