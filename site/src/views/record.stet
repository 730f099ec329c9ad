// The day's taps with their times, for when someone asks "What did you tell us, and when?"
import ../desk
import ../wording { clock_time, describe_in_full }

pub view Record() {
  live counted = desk.day.counted().reversed()

  if desk.day.record.is_empty() {
    <p class="hint">"Nothing yet. Each tap is noted here with its time, the latest first."</p>
  }
  <ol class="record">
    for i, entry in desk.day.record.reversed() key i {
      <li>
        <b>{clock_time(entry.time)}</b> " {describe_in_full(entry.tap)}"
        if @counted.get(i) == false { " · " <em>"Not counted"</em> }
      </li>
    }
  </ol>
}
