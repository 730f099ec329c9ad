// Lays the forecast out for the page: what's above the heavy rule, what's below it, and the gaps.
import ./court_list { CourtList }
import ./forecast { Slot }
import ./hours { Hours, Minute }

pub type Gap = idle(minutes: Int) | lunch

pub data Turn { gaps_before: List<Gap>, slot: Slot }
pub data RunningOrder { reached: List<Turn>, not_reached: List<Slot> }

pub fn RunningOrder.new(list: CourtList, now: Minute) -> RunningOrder {
  // The page gets the forecast's own slots, all of them and in order.
  claim result.reached.map(turn => turn.slot) + result.not_reached == forecast.forecast(list, now)

  // The heavy rule falls after the last case that's on, or is due before the court rises.
  claim every turn in result.reached { starts_today(turn.slot, list.hours) }
  claim every slot in result.not_reached { not starts_today(slot, list.hours) }

  var order = RunningOrder { reached: [], not_reached: [] }
  var free_from: Int = now
  slots = forecast.forecast(list, now)
  for i, slot in slots {
    // Each slot so far is on one side of the rule, in the forecast's order.
    invariant order.reached.map(turn => turn.slot) + order.not_reached == slots[..i]
    invariant order.not_reached.is_empty() or (i > 0 and slots[i - 1].ends >= list.hours.rises)

    if slot.is_reached(list.hours) {
      order.reached.push(Turn { gaps_before: gaps_between(list.hours, free_from, slot.due), slot })
    } else {
      order.not_reached.push(slot)
    }

    free_from = slot.ends
  }

  order
}

pub fn RunningOrder.slots(self) -> List<Slot> { @reached.map(turn => turn.slot) + @not_reached }

pub spec fn starts_today(slot: Slot, hours: Hours) -> Bool {
  slot.case.stage is :being_heard(_) or slot.due < hours.rises
}

fn gaps_between(hours: Hours, from: Int, to: Int) -> List<Gap> {
  // Lunch is never counted as idle time.
  claim result.sum(gap => if gap is :idle(minutes) { minutes } else { 0 })
    == hours.sitting_between(from, to)

  spans_lunch = max(from, hours.lunch_starts) < min(to, hours.lunch_ends)
  if not spans_lunch { return idle_between(hours, from, to) }
  morning = idle_between(hours, from, hours.lunch_starts)
  morning + [Gap.lunch] + idle_between(hours, hours.lunch_ends, to)
}

fn idle_between(hours: Hours, from: Int, to: Int) -> List<Gap> {
  minutes = hours.sitting_between(from, to)
  if minutes > 0 { [:idle(minutes)] } else { [] }
}
