import icons { Icon }
import ../commands
import ../desk
import ../wording { clock_time }
import ./panels

const practice_minute = 1s

pub view PracticeClock() {
  var is_running = false

  task tick {
    run while @is_running

    loop {
      await sleep(practice_minute)
      commands.skip_ahead(1)
      if desk.minutes_left == 0 { @is_running = false }
    }
  }

  <ClockFace label="Practice clock"/>
  <button
    class="control"
    disabled={desk.minutes_left == 0}
    on.click={@is_running = not @is_running}
  >
    if @is_running { <Icon name={icons.pause}/>"Pause" } else { <Icon name={icons.play}/>"Run" }
  </button>
  <button class="control" on.click={commands.skip_ahead(5)}>
    <Icon name={icons.skip_forward}/>"Skip 5"
  </button>
}

pub view RealClock() {
  <ClockFace label={if desk.is_from_another_day { "Stopped at" } else { "Time now" }}/>
  <button class="control" on.click={panels.open(:add_case)}>
    <Icon name={icons.plus}/>"Add case"
  </button>
}

view ClockFace(label: Str) {
  <p class="clock">{label}<b>{clock_time(desk.now)}</b></p>
}
