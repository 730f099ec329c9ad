// How the page puts times and taps into words.
import ./rules/cases { Change, Refusal }
import ./rules/court_list { Tap }

pub fn clock_time(time: Int) -> Text { "{(time / 60).zero_pad(2)}:{(time % 60).zero_pad(2)}" }

expect clock_time(545) == "09:05"

pub fn describe(tap: Tap) -> Text {
  match tap {
    :on_case(number, change) => "No. {number} {describe_change(change)}"
    :add_case(name, _, _) => "{name} added"
    :move(number, some(before)) => "No. {number} put before No. {before}"
    :move(number, none) => "No. {number} put last"
    :set_hours(hours) => "Hours set, rising at {clock_time(hours.rises)}"
    :release(release) => "{release.numbers.size} released till {clock_time(release.until)}"
  }
}

// The record has room to say who was released, and Undo doesn't.
pub fn describe_in_full(tap: Tap) -> Text {
  :release(release) = tap else return describe(tap)
  cases = release.numbers.map(number => "No. {number}")
  "{describe(tap)}: {cases.join(", ")}"
}

fn describe_change(change: Change) -> Text {
  match change {
    :add_stroke => "stroke added"
    :remove_stroke => "stroke rubbed out"
    :send_away(until) => "told {clock_time(until)}"
    :go_on_call(notice) => "on call, {notice} min"
    :ring(until) => "rung, told {clock_time(until)}"
    :arrive => "is here"
    :call_on => "called on"
    :finish => "ended"
    :stand_down => "not ready"
    :mark_ready => "ready"
    :adjourn => "put off to another day"
    :rename(_, _) => "renamed"
  }
}

pub table explain(refusal: Refusal) -> Text {
  :case_has_moved_on    => "That case has moved on, so nothing was changed."
  :no_stroke_left       => "There’s no unspent stroke to rub out."
  :longer_than_a_day    => "An estimate can’t be longer than a whole day."
  :time_has_passed      => "That time has already passed."
  :needs_notice(notice) => "They need {notice} minutes’ notice."
  :too_late_to_ring     => "It’s too late to ring them today."
  :party_is_away        => "They’re away until the time that you gave them."
  :party_is_on_call     => "They’re on call, and haven’t been rung."
  :court_is_busy        => "Another case is being heard."
  :nobody_to_release    => "There’s nobody to release."
  :list_has_changed     => "The list has changed in another tab, so nothing was done. Look again."
}
