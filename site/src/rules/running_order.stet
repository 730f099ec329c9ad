// Lays the forecast out for the page: what's above the heavy rule, what's below it, and the gaps.
import ./court_list { CourtList }
import ./forecast { Slot }
import ./hours { Hours, Minute }

pub type Gap = idle(minutes: Int) | lunch

pub data Turn { gaps_before: List<Gap>, slot: Slot }
pub data RunningOrder { reached: List<Turn>, not_reached: List<Slot> }

pub fn RunningOrder.new(list: CourtList, now: Minute) -> RunningOrder {
  var order = RunningOrder { reached: [], not_reached: [] }
  var free_from: Int = now
  for slot in forecast.forecast(list, now) {
    if slot.is_reached(list.hours) {
      order.reached.push(Turn { gaps_before: gaps_between(list.hours, free_from, slot.due), slot })
    } else {
      order.not_reached.push(slot)
    }

    free_from = slot.ends
  }

  order
}

fn gaps_between(hours: Hours, from: Int, to: Int) -> List<Gap> {
  spans_lunch = max(from, hours.lunch_starts) < min(to, hours.lunch_ends)
  if not spans_lunch { return idle_between(hours, from, to) }
  morning = idle_between(hours, from, hours.lunch_starts)
  morning + [Gap.lunch] + idle_between(hours, hours.lunch_ends, to)
}

fn idle_between(hours: Hours, from: Int, to: Int) -> List<Gap> {
  minutes = hours.sitting_between(from, to)
  if minutes > 0 { [:idle(minutes)] } else { [] }
}
