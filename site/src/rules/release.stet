// "Anyone we won't reach before lunch isn't needed till two."
import ./court_list { CourtList, Release, accepts, is_kept_waiting }
import ./forecast { Slot, forecast }
import ./hours { Hours, Minute }

// Whom a release would send away this minute, or none if it would change nothing.
pub fn release_on_offer(list: CourtList, now: Minute) -> Release? {
  spec slots = forecast(list, now)
  claim (result is not none)
    == (will_sit_after_lunch(list.hours, now) and any slot in slots { can_go(slot, list.hours) })

  // It's till the end of lunch, and for just those who can go, lowest first.
  claim if result is some(release) {
    release.until == list.hours.lunch_ends
      and is_permutation(
        release.numbers,
        slots.filter(slot => can_go(slot, list.hours)).map(slot => slot.case.number),
      )
      and every i in 1..release.numbers.size { release.numbers[i - 1] <= release.numbers[i] }
  }

  claim if result is some(release) { accepts(list, :release(release), now) }

  until = try end_of_lunch_to_come(list.hours, now)
  numbers = forecast(list, now)
    .filter(slot => slot.due >= list.hours.lunch_starts and slot.case.can_be_released(until))
    .map(slot => slot.case.number)
  proof each_slot_has_its_own_case(list, slots)
  prove every number in numbers {
    any case in list.cases { case.number == number and is_kept_waiting(case, until) }
  }

  if numbers.is_empty() { none } else { Release { numbers: numbers.sorted(), until } }
}

spec fn will_sit_after_lunch(hours: Hours, now: Minute) -> Bool {
  max(now, hours.lunch_starts) < hours.lunch_ends and hours.opens <= hours.lunch_ends < hours.rises
}

spec fn can_go(slot: Slot, hours: Hours) -> Bool {
  slot.due >= hours.lunch_ends and is_kept_waiting(slot.case, hours.lunch_ends)
}

// When the court will sit again after lunch, or none if it won't, or already has.
fn end_of_lunch_to_come(hours: Hours, now: Minute) -> Minute? {
  time = hours.lunch_ends
  if now < time and hours.lunch_starts < time and hours.is_sitting(time) { time } else { none }
}

// The court is never left waiting for a party that it would have reached in the morning.
pub proof fn nobody_due_before_lunch_is_released(list: CourtList, now: Minute) {
  claim if release_on_offer(list, now) returns some(release)
      and forecast(list, now) returns slots
      and list.after(:release(release), now) is some(later) {
    every slot in slots {
      if slot.due < list.hours.lunch_starts { later.cases.has(slot.case) }
    }
  }

  if release_on_offer(list, now) returns some(release) and forecast(list, now) returns slots {
    each_slot_has_its_own_case(list, slots)
    prove every number in release.numbers {
      any slot in slots { slot.case.number == number and can_go(slot, list.hours) }
    }

    prove every slot in slots {
      if slot.due < list.hours.lunch_starts { not release.numbers.has(slot.case.number) }
    }
  }
}

proof fn each_slot_has_its_own_case(list: CourtList, slots: [Slot]) {
  spec ready = list.cases.filter(case => case.stage is :waiting | :being_heard(_))

  require is_permutation(slots.map(slot => slot.case), ready)

  claim every slot in slots { list.cases.has(slot.case) }
  claim slots.all_distinct(slot => slot.case.number)

  permutation_distinct(slots.map(slot => slot.case), ready, case => case.number)
}
