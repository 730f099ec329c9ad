// How the page puts times and taps into words.

pub fn clock_time(time: Int) -> Text { "{(time / 60).zero_pad(2)}:{(time % 60).zero_pad(2)}" }

expect clock_time(545) == "09:05"
