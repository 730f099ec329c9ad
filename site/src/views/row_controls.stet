// The two controls that sit under the thumb on each row.
import ../commands
import ../desk
import ../rules/cases { Case, Change }
import ../rules/forecast { Slot }
import ../wording { clock_time }
import ./double_touch
import ./panels
import ./row_focus { focus_name, is_by_keyboard }
import ./row_hold

pub view RowControls(case: Case, slot: Slot?) {
  fn change_and_keep_place(change: Change, press: PointerEvent) {
    commands.change_case(case.number, change)
    if is_by_keyboard(press) { focus_name(case.number) }
  }

  fn add_stroke() {
    row_hold.begin(case.number)
    commands.change_case(case.number, :add_stroke)
  }

  <div class="place">
    if case.stage == :not_ready {
      <button
        class="control"
        aria-label="Mark ready, No. {case.number}"
        on.click={change_and_keep_place(:mark_ready, event)}
      >
        "Mark " <b>"ready"</b>
      </button>
    } else if case.is_being_heard() and not desk.hours.is_sitting(desk.now) {
      <button
        class="control paused"
        aria-label="Paused / Set hours"
        aria-haspopup="dialog"
        on.click={panels.open_from_row(:hours, case.number, event)}
      >
        "Paused " <b>"Set hours"</b>
      </button>
    } else if case.is_on_call() {
      <RingControl case={case}/>
    } else if case.is_away(desk.now) and case.told is some(time) {
      <p class="control stamp">"Away till " <b>{clock_time(time)}</b></p>
    } else if slot?.come_back_time(desk.hours, desk.now) is some(time) {
      <button
        class="control"
        aria-label="Send away till {clock_time(time)}, No. {case.number}"
        on.click={change_and_keep_place(:send_away(time), event)}
      >
        "Send away " <b><small>"till "</small>{clock_time(time)}</b>
      </button>
    } else if case.is_being_heard() or desk.minutes_left > 0 {
      <p class="control remark">
        if case.is_being_heard() { "In court" } else { "Stay close" }
      </p>
    }
  </div>
  <button
    id={double_touch.stroke_id(case.number)}
    class="control yellow add"
    aria-label="Stroke +5 min, No. {case.number}"
    on.click={add_stroke()}
  >
    "Stroke " <b>"+5" <small>" min"</small></b>
  </button>
}

view RingControl(case: Case) {
  fn ring_and_keep_place(press: PointerEvent) {
    commands.ring(case.number)
    if is_by_keyboard(press) { focus_name(case.number) }
  }

  if case.ring_time(desk.hours, desk.now) is some(time) {
    is_urgent = desk.numbers_to_ring.has(case.number)
    (title, lead) = if is_urgent { ("Ring now", "for") } else { ("On call", "Ring for") }
    <button
      class="control on-call"
      class.urgent={is_urgent}
      aria-label="{title} / {lead} {clock_time(time)}, No. {case.number}"
      on.click={ring_and_keep_place(event)}
    >
      "{title} " <b><small>"{lead} "</small>{clock_time(time)}</b>
    </button>
  } else {
    <p class="control on-call remark">"On call " <b>"Too late"</b></p>
  }
}
