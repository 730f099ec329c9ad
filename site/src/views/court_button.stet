// The main button, which does whatever the court needs next: to end the hearing that's on, or to
// ring or call the next case.
import ../commands
import ../desk
import ../rules/cases { Case }
import ../rules/hours { Hours, Minute }
import ../rules/running_order { RunningOrder }
import ../wording { clock_time }
import ./double_touch

type NextStep =
  | end(Case)
  | ring(Case, until: Minute)
  | call(Case)
  | wait_for(Case, due: Int)
  | nobody_is_due

// It's never too late to ring a party that's above the heavy rule, so one on call has a ring time.
fn next_step(order: RunningOrder, hours: Hours, now: Minute) -> NextStep {
  slot = order.reached.first()?.slot else return :nobody_is_due
  case = slot.case
  if case.is_being_heard() { return :end(case) }
  if case.ring_time(hours, now) is some(time) { return :ring(case, time) }
  if slot.due == now { :call(case) } else { :wait_for(case, slot.due) }
}

pub view CourtButton() {
  step = next_step(desk.order, desk.hours, desk.now)

  <button
    class="control black court"
    disabled={step is :wait_for(_, _) | :nobody_is_due}
    on.click={if double_touch.admit_on_main_button(event) { take_step(step) }}
  >
    match step {
      :end(case) => <Label title="End No. {case.number}" detail={what_end_strikes_off(case)}/>
      :ring(case, until) => <Label title="Ring No. {case.number}" detail="For {clock_time(until)}"/>
      :call(case) => <Label title="Call No. {case.number}" detail={case.name}/>
      :wait_for(case, due) => <Label
        title="Call No. {case.number}"
        detail="Not before {clock_time(due)}"
      />
      :nobody_is_due => <Label title="Call on" detail={why_nobody_is_due()}/>
    }
  </button>
}

fn take_step(step: NextStep) {
  match step {
    :end(case) => commands.change_case(case.number, :finish)
    :ring(case, _) => commands.ring(case.number)
    :call(case) => commands.change_case(case.number, :call_on)
    :wait_for(_, _) | :nobody_is_due => {}
  }
}

view Label(title: Str, detail: Str) {
  <b>{title}</b>
  <span class="detail">{detail}</span>
}

fn what_end_strikes_off(case: Case) -> Text {
  unspent = case.tally(desk.hours, desk.now).unspent
  if unspent == 0 { return "No strokes left" }
  "Strike off {unspent.with_noun("stroke", "strokes")}"
}

fn why_nobody_is_due() -> Text {
  if desk.minutes_left == 0 { "The court has risen" } else { "Nobody is due" }
}
