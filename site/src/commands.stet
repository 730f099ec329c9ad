// Every way that the page's controls change the notebook.
import widgets/toasts
import ./desk
import ./rules/cases { Change, Refusal }
import ./rules/court_list { Tap }
import ./rules/day { Day }
import ./rules/notebook { LocalTime, Notebook }
import ./save
import ./wording { explain }

// Returns false if the tap is refused.
pub fn tap(tap: Tap) -> ignorable Bool { write_as_seen((it, seen) => it.tap(tap, seen)) }

pub fn change_case(number: Int, change: Change) -> ignorable Bool { tap(:on_case(number, change)) }

// A form goes on showing the day that it opened on, whatever this tab has heard of since.
pub fn save_form(tap: Tap, opened_on: Day) { write_on_her_list((it, _) => it.tap(tap, opened_on)) }

// The time on the screen may have just passed, so this gives the time of the tap itself.
pub fn ask_back(number: Int) -> Bool {
  write_as_seen((it, seen) => it.tap(:on_case(number, :send_away(it.open_day().now)), seen))
}

pub fn ring(number: Int) { write_as_seen((it, seen) => it.ring(number, seen)) }

pub fn release() { write_as_seen((it, seen) => it.release(seen)) }

pub fn undo() { write_as_seen((it, seen) => it.undo(seen)) }

pub fn skip_ahead(minutes: Size) { write((it, _) => it.skip_ahead(minutes)) }

// These three switch from what this tab shows, so that the menu does what it says.
pub fn switch_lists() {
  wants_practice = not desk.is_practicing
  write((it, _) => it.is_practicing = wants_practice)
}

pub fn switch_hands() {
  wants_left = not desk.is_left_handed
  write((it, _) => it.is_left_handed = wants_left)
}

pub fn switch_drill() {
  wants_hidden = not desk.is_drill_hidden
  write((it, _) => it.is_drill_hidden = wants_hidden)
}

pub fn restart_practice() { write((it, _) => it.restart_practice()) }

pub fn clear_own_list(seen: Day) { write((it, time_now) => it.clear_own_list(time_now, seen)) }

pub fn move_to_today(carries_over: Bool) {
  write((it, time_now) => it.move_to_today(time_now, carries_over))
}

// The change is also given the day that's on her screen, with its clock brought up to the tap.
fn write_as_seen(make_change: pure fn(edit Notebook, Day) fails Refusal) -> ignorable Bool {
  shown = desk.notebook
  write_on_her_list((it, time_now) => make_change(edit it, shown.at_time(time_now).open_day()))
}

// The change is to the list that she's looking at, even if this tab has missed a switch of lists.
fn write_on_her_list(
  make_change: pure fn(edit Notebook, LocalTime) fails Refusal,
) -> ignorable Bool {
  is_practicing = desk.is_practicing
  write((it, time_now) => {
    it.is_practicing = is_practicing
    make_change(edit it, time_now)
  })
}

// Returns false if the change isn't made. If the rules refused it, the clerk is told why.
fn write(make_change: pure fn(edit Notebook, LocalTime) fails Refusal) -> ignorable Bool {
  save.write(make_change) catch refusal {
    toasts.show(explain(refusal), kind: :warning)
    false
  }
}
