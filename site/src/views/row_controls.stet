// The two controls that sit under the thumb on each row: whatever its case is offered, and Stroke.
import ../commands
import ../desk
import ../rules/cases { Case }
import ../rules/forecast { Slot }
import ../rules/hours { Hours, Minute }
import ../rules/times_to_give { come_back_time }
import ../wording { clock_time }
import ./double_touch
import ./panels
import ./row_focus { focus_name, is_by_keyboard }
import ./row_hold

// What a row has beside its Stroke.
pub type Offer =
  | mark_ready
  | set_hours
  | ring(until: Minute)
  | too_late_to_ring
  | away(until: Minute)
  | send_away(until: Minute)
  | in_court
  | stay_close
  | nothing

// The first line that applies wins.
pub fn offer_for(case: Case, slot: Slot?, hours: Hours, now: Minute) -> Offer {
  if case.is_dealt_with() { return :nothing }
  if case.stage == :not_ready { return :mark_ready }
  if case.is_being_heard() and not hours.is_sitting(now) { return :set_hours }
  if case.ring_time(hours, now) is some(time) { return :ring(time) }
  if case.is_on_call() { return :too_late_to_ring }
  if case.is_away(now) and case.told is some(time) { return :away(time) }
  if case.is_being_heard() { return :in_court }
  if slot is some(turn) and come_back_time(turn, hours, now) is some(time) {
    return :send_away(time)
  }

  if hours.sitting_left(now) > 0 { :stay_close } else { :nothing }
}

pub view RowControls(number: Int, offer: Offer) {
  fn add_stroke() {
    row_hold.begin(number)
    commands.change_case(number, :add_stroke)
  }

  <div class="place"><OfferControl number={number} offer={offer}/></div>
  <button
    id={double_touch.stroke_id(number)}
    class="control yellow add"
    aria-label="Stroke +5 min, No. {number}"
    on.click={add_stroke()}
  >
    "Stroke " <b>"+5" <small>" min"</small></b>
  </button>
}

view OfferControl(number: Int, offer: Offer) {
  match offer {
    :mark_ready => <TapButton
      number={number}
      aria-label="Mark ready, No. {number}"
      on.tap={commands.change_case(number, :mark_ready)}
    >
      "Mark " <b>"ready"</b>
    </TapButton>
    :set_hours => <button
      class="control paused"
      aria-label="Paused / Set hours"
      aria-haspopup="dialog"
      on.click={panels.open_from_row(:hours, number, event)}
    >
      "Paused " <b>"Set hours"</b>
    </button>
    :ring(until) => <RingButton number={number} until={until}/>
    :too_late_to_ring => <p class="control on-call remark">"On call " <b>"Too late"</b></p>
    :away(until) => <p class="control stamp">"Away till " <b>{clock_time(until)}</b></p>
    :send_away(until) => <TapButton
      number={number}
      aria-label="Send away till {clock_time(until)}, No. {number}"
      on.tap={commands.change_case(number, :send_away(until))}
    >
      "Send away " <b><small>"till "</small>{clock_time(until)}</b>
    </TapButton>
    :in_court => <p class="control remark">"In court"</p>
    :stay_close => <p class="control remark">"Stay close"</p>
    :nothing => {}
  }
}

view RingButton(number: Int, until: Minute) {
  is_urgent = desk.numbers_to_ring.has(number)
  (title, lead) = if is_urgent { ("Ring now", "for") } else { ("On call", "Ring for") }

  <TapButton
    number={number}
    class="on-call"
    class.urgent={is_urgent}
    aria-label="{title} / {lead} {clock_time(until)}, No. {number}"
    on.tap={commands.ring(number)}
  >
    "{title} " <b><small>"{lead} "</small>{clock_time(until)}</b>
  </TapButton>
}

// Its tap takes it away, so it hands the keyboard's focus to the case's name.
view TapButton(number: Int, children: view(), on.tap, ...button) {
  fn tap_and_keep_place(press: PointerEvent) {
    on.tap()
    if is_by_keyboard(press) { focus_name(number) }
  }

  <button class="control" on.click={tap_and_keep_place(event)} ...>children()</button>
}
