// The clerk's desk: the day that's showing, and the figures that the views draw from it.
import ./phone_clock
import ./rules/reminder { to_ring_now }
import ./rules/running_order { RunningOrder }
import ./save

// The passing of real time isn't saved until the next tap, so an idle tab never writes.
pub live notebook = save.notebook.at_time(phone_clock.now)

pub live is_practicing = @notebook.is_practicing
pub live is_left_handed = @notebook.is_left_handed
pub live is_drill_hidden = @notebook.is_drill_hidden
pub live own_date = @notebook.own_date
pub live is_from_another_day = not @is_practicing and @own_date != phone_clock.now.date

pub live day = @notebook.open_day()
pub live now = @day.now
pub live list = @day.list()
pub live hours = @list.hours
pub live minutes_owed = @list.minutes_owed(@now)
pub live minutes_left = @hours.sitting_left(@now)
pub live order = RunningOrder(@list, @now)
pub live numbers_to_ring = to_ring_now(@order.slots(), @list, @now).map(slot => slot.case.number)
