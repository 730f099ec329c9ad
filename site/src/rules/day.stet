// A day in court: the list as it began, a record of the clerk's taps, and the clock. The list as it
// stands is worked out from the record, so Undo only has to drop the record's last line.
import json { Json }
import ./court_list { CourtList, Tap }
import ./hours { Minute }

pub data Entry { time: Minute, tap: Tap }

pub type Day {
  pub readonly opening: CourtList,
  pub readonly record: List<Entry>,
  pub readonly now: Minute,
}

pub Day is Json

pub fn Day.new(take opening: CourtList, now: Minute) -> Day { Day { opening, record: [], now } }

pub fn Day.list(self) -> CourtList { replay(@opening, @record) }

fn replay(opening: CourtList, record: [Entry]) -> CourtList {
  var list = opening
  for entry in record {
    // A refused tap is never recorded, so only a record that was edited by hand has one to skip.
    list.apply(entry.tap, entry.time) catch _ { continue }
  }

  list
}

pub fn Day.tap(edit self, tap: Tap) {
  claim @now == old @now
  claim if fails { identical(self, old self) }
  claim if succeeds { @record == old @record + [Entry { time: @now, tap }] }

  var list = @list()
  list.apply(tap, @now)
  @record.push(Entry { time: @now, tap })
}

pub fn Day.undo(edit self) {
  claim @now == old @now

  _ = @record.pop()
}

pub fn Day.set_clock(edit self, time: Minute) {
  claim identical(self, Day { ..old self, now: time })

  @now = time
}

// The day after a tap, a wait and an Undo, or none if the tap was refused.
fn after_tap_and_undo(take day: Day, tap: Tap, later: Minute) -> Day? {
  day.tap(tap) catch _ { return none }
  day.set_clock(later)
  day.undo()
  day
}

pub proof fn undo_takes_back_the_tap_and_not_the_time(day: Day, tap: Tap, later: Minute) {
  require later >= day.now
  claim if after_tap_and_undo(day, tap, later) is some(undone) {
    undone.record == day.record and undone.list() == day.list() and undone.now == later
  }
}
