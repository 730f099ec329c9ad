// The controls that stay at the bottom of the screen, within reach of a thumb.
import icons { Icon }
import ../commands
import ../desk
import ../rules/cases { Case }
import ../rules/forecast { Slot }
import ../wording { clock_time, describe }
import ./clock { PracticeClock, RealClock }
import ./double_touch
import ./drill_card { DrillCard }
import ./main_menu { MainMenu }

pub view Dock() {
  <footer class="dock">
    if desk.is_practicing and not desk.is_drill_hidden { <DrillCard/> }
    <div class="clock-controls">
      if desk.is_practicing { <PracticeClock/> } else { <RealClock/> }
      <MainMenu/>
    </div>
    <div class="main-controls"><UndoButton/><CourtButton/></div>
  </footer>
}

// Its small print names the last tap, which also confirms that the tap landed where it was meant
// to.
view UndoButton() {
  last_tap = desk.day.record.last().map(entry => describe(entry.tap)) else "Nothing to take back"

  <button
    class="control"
    aria-label="Undo"
    aria-describedby="last-tap"
    disabled={desk.day.record.is_empty()}
    on.click={commands.undo()}
  >
    <b><Icon name={icons.undo_2}/>" Undo"</b>
    <span id="last-tap" class="detail">{last_tap}</span>
  </button>
}

// Does whatever the court needs next, which is to end the hearing, or to call or ring the next
// case.
view CourtButton() {
  next = desk.order.reached.first()?.slot
  can_act = next is some(slot)
    and (slot.case.is_being_heard() or slot.case.is_on_call() or slot.due == desk.now)

  <button
    class="control black court"
    disabled={not can_act}
    on.click={if double_touch.admit_on_main_button(event) { move_on(next?.case else return) }}
  >
    if next is some(slot) {
      <NextStep slot={slot}/>
    } else {
      <b>"Call on"</b>
      <span class="detail">
        if desk.minutes_left == 0 { "The court has risen" } else { "Nobody is due" }
      </span>
    }
  </button>
}

fn move_on(case: Case) {
  if case.is_on_call() { return commands.ring(case.number) }
  commands.change_case(case.number, if case.is_being_heard() { :finish } else { :call_on })
}

view NextStep(slot: Slot) {
  case = slot.case

  if case.is_being_heard() {
    unspent = case.tally(desk.hours, desk.now).unspent
    <b>"End No. {case.number}"</b>
    <span class="detail">
      if unspent > 0 {
        "Strike off {unspent.with_noun("stroke", "strokes")}"
      } else {
        "No strokes left"
      }
    </span>
  } else if case.ring_time(desk.hours, desk.now) is some(time) {
    <b>"Ring No. {case.number}"</b>
    <span class="detail">"For {clock_time(time)}"</span>
  } else {
    <b>"Call No. {case.number}"</b>
    <span class="detail">
      if slot.due == desk.now { {case.name} } else { "Not before {clock_time(slot.due)}" }
    </span>
  }
}
