// The clerk's desk: what's saved, the day that's showing, and every way to change them.
import json
import locale
import storage
import time
import widgets/toasts
import ./rules/cases { Change, Refusal }
import ./rules/court_list { Tap }
import ./rules/day { Day }
import ./rules/hours { minute_of }
import ./rules/notebook { LocalTime, Notebook }
import ./rules/reminder { to_ring_now }
import ./rules/running_order { RunningOrder }
import ./wording { explain }

const save_key = "notebook"

var blank_notebook = Notebook(local_time())

// A phone often kills its browser, and this area doesn't lose the latest taps when it does.
live saved = storage.slot(save_key, @blank_notebook, area: :unsent)

// The last save that this tab could read, or else the one that it opened on.
var known_save = Storage.get(:unsent, save_key)

// The save has since changed to something that this tab can't read.
pub var is_out_of_date = false

live other_tabs = storage.watch(save_key, on.outside_change: check_save())

var phone_time = local_time()

// The passing of real time isn't saved until the next tap, so an idle tab never writes.
live notebook = at_time(@saved.value, @phone_time)

pub live is_save_unreadable = @saved.is_unreadable and not @is_out_of_date
pub live is_practicing = @notebook.is_practicing
pub live is_left_handed = @notebook.is_left_handed
pub live is_drill_hidden = @notebook.is_drill_hidden
pub live own_date = @notebook.own_date
pub live is_from_another_day = not @is_practicing and @own_date != @phone_time.date

pub live day = @notebook.open_day()
pub live now = @day.now
pub live list = @day.list()
pub live hours = @list.hours
pub live minutes_owed = @list.minutes_owed(@now)
pub live minutes_left = @hours.sitting_left(@now)
pub live order = RunningOrder(@list, @now)
pub live numbers_to_ring = to_ring_now(@order.slots(), @list, @now).map(slot => slot.case.number)

fn local_time() -> LocalTime {
  utc = Clock.now()
  local = utc + (locale.utc_offset(utc) else 0s)
  LocalTime { date: time.date(local), minute: minute_of(time.time_of_day(local)) }
}

fn at_time(take notebook: Notebook, now: LocalTime) -> Notebook {
  notebook.follow_clock(now)
  notebook
}

task watch_the_clock {
  loop {
    await sleep(1s)
    time_now = local_time()
    if time_now != @phone_time { @phone_time = time_now }
  }
}

// Looks at the save afresh, and returns whether this tab may write over it.
pub fn check_save() -> ignorable Bool {
  save = Storage.get(:unsent, save_key)
  if save != @known_save and save is some(text) and json.try_decode<Notebook>(text) is none {
    @is_out_of_date = true
    return false
  }

  if @is_out_of_date { @saved.read_again() }
  (@known_save, @is_out_of_date) = (save, false)
  true
}

// This reads the clock afresh, since a phone that has just woken may not have ticked yet. It
// returns false, and tells the clerk why, if the change is refused.
fn write(make_change: pure fn(edit Notebook, LocalTime) fails Refusal) -> ignorable Bool {
  if not check_save() { return false }
  time_now = local_time()
  @phone_time = time_now
  @saved.change(it => {
    it.follow_clock(time_now)
    make_change(edit it, time_now)
  }) catch refusal {
    toasts.show(explain(refusal), kind: :warning)
    return false
  }

  @known_save = Storage.get(:unsent, save_key)
  true
}

// The change is to the list that she's looking at, even if this tab has missed a switch of lists.
// It's also given that day as this tab has it.
fn write_on_open_day(make_change: pure fn(edit Notebook, Day) fails Refusal) -> ignorable Bool {
  shown = @notebook
  write((it, time_now) => {
    it.is_practicing = shown.is_practicing
    make_change(edit it, at_time(shown, time_now).open_day())
  })
}

// Returns false if the tap is refused.
pub fn tap(tap: Tap) -> ignorable Bool { write_on_open_day((it, seen) => it.tap(tap, seen)) }

pub fn change_case(number: Int, change: Change) -> ignorable Bool { tap(:on_case(number, change)) }

// A form goes on showing the day that it opened on, whatever this tab has heard of since.
pub fn save_form(tap: Tap, opened_on: Day) { write_on_open_day((it, _) => it.tap(tap, opened_on)) }

// The time on the screen may have just passed, so this gives the time of the tap itself.
pub fn ask_back(number: Int) -> Bool {
  write_on_open_day((it, seen) => it.tap(:on_case(number, :send_away(it.open_day().now)), seen))
}

pub fn ring(number: Int) { write_on_open_day((it, seen) => it.ring(number, seen)) }

pub fn release() { write_on_open_day((it, seen) => it.release(seen)) }

pub fn undo() { write_on_open_day((it, seen) => it.undo(seen)) }

pub fn skip_ahead(minutes: Size) { write((it, _) => it.skip_ahead(minutes)) }

// These three switch from what this tab shows, so that the menu does what it says.
pub fn switch_lists() {
  wants_practice = not @is_practicing
  write((it, _) => it.is_practicing = wants_practice)
}

pub fn switch_hands() {
  wants_left = not @is_left_handed
  write((it, _) => it.is_left_handed = wants_left)
}

pub fn switch_drill() {
  wants_hidden = not @is_drill_hidden
  write((it, _) => it.is_drill_hidden = wants_hidden)
}

pub fn restart_practice() { write((it, _) => it.restart_practice()) }

pub fn clear_own_list(seen: Day) { write((it, time_now) => it.clear_own_list(time_now, seen)) }

pub fn move_to_today(carries_over: Bool) {
  write((it, time_now) => it.move_to_today(time_now, carries_over))
}
