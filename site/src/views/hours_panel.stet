import time { TimeOfDay }
import ../commands
import ../desk
import ../rules/day { Day }
import ../rules/hours { Hours, minute_of, time_of }
import ./panels { Panel }

pub view HoursPanel() {
  var opens: TimeOfDay? = time_of(desk.hours.opens)
  var rises: TimeOfDay? = time_of(desk.hours.rises)
  var lunch_starts: TimeOfDay? = time_of(desk.hours.lunch_starts)
  var lunch_ends: TimeOfDay? = time_of(desk.hours.lunch_ends)

  live entered = read_hours(@opens, @lunch_starts, @lunch_ends, @rises)

  fn save(opened_on: Day) {
    commands.save_form(:set_hours(@entered else return), opened_on)
    panels.close()
  }

  <Panel title="Sitting hours">
    view form(opened_on) {
      <form class="part" on.submit={save(opened_on)}>
        <div class="controls">
          <label>"Court sits" <input type="time" value={edit @opens}/></label>
          <label>"Court rises" <input type="time" value={edit @rises}/></label>
        </div>
        <div class="controls">
          <label>"Lunch starts" <input type="time" value={edit @lunch_starts}/></label>
          <label>"Lunch ends" <input type="time" value={edit @lunch_ends}/></label>
        </div>
        <p class="hint" role="status">
          if @entered is some(entered) {
            "That leaves {entered.sitting_left(desk.now).with_noun("sitting minute", "sitting minutes")}."
          } else {
            "Give all four times. The court has to rise after it sits, and lunch can’t end before it starts."
          }
        </p>
        <button class="control black" disabled={@entered is none}><b>"Set hours"</b></button>
      </form>
    }
  </Panel>
}

fn read_hours(
  opens: TimeOfDay?,
  lunch_starts: TimeOfDay?,
  lunch_ends: TimeOfDay?,
  rises: TimeOfDay?,
) -> Hours? {
  (from, to) = (minute_of(try opens), minute_of(try rises))
  (lunch_from, lunch_to) = (minute_of(try lunch_starts), minute_of(try lunch_ends))
  if to <= from or lunch_to < lunch_from { return none }
  Hours { opens: from, lunch_starts: lunch_from, lunch_ends: lunch_to, rises: to }
}
