// The clerk's desk: the day that's showing, and what follows from it.
import widgets/toasts
import ./rules/cases { Change }
import ./rules/court_list { Tap }
import ./rules/hours { last_minute }
import ./rules/practice { practice_day }
import ./rules/running_order { RunningOrder }
import ./wording { explain }

pub var day = practice_day()

pub live now = @day.now
pub live list = @day.list()
pub live hours = @list.hours
pub live minutes_owed = @list.minutes_owed(@now)
pub live minutes_left = @hours.sitting_left(@now)
pub live order = RunningOrder(@list, @now)

// Returns false, and tells the clerk why, if the tap is refused.
pub fn tap(tap: Tap) -> ignorable Bool {
  @day.tap(tap) catch refusal {
    toasts.show(explain(refusal), kind: :warning)
    return false
  }

  true
}

pub fn change_case(number: Int, change: Change) -> ignorable Bool { tap(:on_case(number, change)) }

pub fn undo() { @day.undo() }

pub fn skip_ahead(minutes: Size) { @day.advance_to(min(@now + minutes, last_minute)) }
