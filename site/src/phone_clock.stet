// The phone's date and time, in its own time zone.
import locale
import time
import ./rules/hours { minute_of }
import ./rules/notebook { LocalTime }

pub var now = local_time()

// A phone that has just woken may not have ticked yet, so a tap gets its time from this.
pub fn tick() -> ignorable LocalTime {
  time_now = local_time()
  if time_now != @now { @now = time_now }
  time_now
}

task keep_ticking {
  loop {
    await sleep(1s)
    tick()
  }
}

fn local_time() -> LocalTime {
  utc = Clock.now()
  local = utc + (locale.utc_offset(utc) else 0s)
  LocalTime { date: time.date(local), minute: minute_of(time.time_of_day(local)) }
}
