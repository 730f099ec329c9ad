// The clerk's desk: the day that's showing, and what follows from it.
import ./rules/practice { practice_day }
import ./rules/running_order { RunningOrder }

pub var day = practice_day()

pub live now = @day.now
pub live list = @day.list()
pub live hours = @list.hours
pub live minutes_owed = @list.minutes_owed(@now)
pub live minutes_left = @hours.sitting_left(@now)
pub live order = RunningOrder(@list, @now)
