// A short exercise on the practice list. The step is worked out from the day, so it follows Undo,
// and a step is passed over once its case has moved on without it.
import ./cases { Case }
import ./day { Day }
import ./forecast { forecast }
import ./times_to_give { come_back_time }

pub table Step | story: Str                                 | instruction: Str {
  estimate     | "Counsel in No. 3 wants ten more minutes." | "Tap Stroke beside it twice."
  send_away    | "No. 4 asks if there’s time for a coffee." | "Tap Send away beside it."
  overrun      | "No. 2 is still talking."                  | "Run or skip the clock until it overruns."
  extend       | "“Five more minutes,” says No. 2."         | "Give it another stroke."
  call_next    | "Bail is granted in No. 2."                | "End it, and then call No. 3."
  collapse     | "No. 3 is over almost at once."            | "End it, and watch when No. 4 is due."
  make_room    | "The list still won’t fit the day."        | "Tap a case’s name, and put it off."
}

// Returns none once the list fits the day, or the day is over.
pub fn current_step(day: Day) -> Step? {
  (list, now) = (day.list(), day.now)
  (bail, sentence, plea) = (try list.find(2), try list.find(3), try list.find(4))
  if list.hours.sitting_left(now) == 0 { return none }
  if sentence.stage == :waiting and strokes_added(day, sentence) < 2 { return :estimate }
  if plea.told is none and can_be_sent_away(day, plea) { return :send_away }
  if bail.is_being_heard() and strokes_added(day, bail) < 1 {
    return if bail.minutes_overrun(list.hours, now) > 0 { :extend } else { :overrun }
  }

  if sentence.stage == :waiting { return :call_next }
  if sentence.is_being_heard() { return :collapse }
  if list.minutes_owed(now) > list.hours.sitting_left(now) { :make_room } else { none }
}

fn strokes_added(day: Day, case: Case) -> Int {
  case.strokes - (day.opening.find(case.number)?.strokes else 0)
}

fn can_be_sent_away(day: Day, case: Case) -> Bool {
  list = day.list()
  slot = forecast(list, day.now).first_where(slot => slot.case == case) else return false
  come_back_time(slot, list.hours, day.now) is not none
}
