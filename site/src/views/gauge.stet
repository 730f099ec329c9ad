// The rest of the day, drawn to scale under the score.
import ../desk
import ../rules/forecast { Slot }
import ../rules/hours { Hours, Minute }
import ../wording { clock_time }

data Span { from: Int, to: Int }

fn Span.overlap(self, other: Span) -> Span? {
  (from, to) = (max(@from, other.from), min(@to, other.to))
  if from < to { Span { from, to } } else { none }
}

fn Span.percent_at(self, time: Int) -> F64 { F64(time - @from) * 100.0 / F64(@to - @from) }

// What doesn't fit gets between a tenth and a third of the width, however much there is of it.
fn scale_for(slots: [Slot], hours: Hours, now: Minute) -> Span {
  from = min(max(now, hours.opens), hours.rises - 60)
  length = hours.rises - from
  overflow = (slots.last()?.ends else 0) - hours.rises
  Span { from, to: hours.rises + overflow.clamp(length / 9, length / 2) }
}

pub view Gauge() {
  live slots = desk.order.slots()
  live scale = scale_for(@slots, desk.hours, desk.now)
  live rule_at = @scale.percent_at(desk.hours.rises)

  // The list below says all of this in words.
  <div class="gauge" aria-hidden="true">
    for slot in @slots key slot.case.number { <Blocks slot={slot} scale={@scale}/> }
    lunch = Span { from: desk.hours.lunch_starts, to: min(desk.hours.lunch_ends, desk.hours.rises) }
    <Block span={lunch} scale={@scale} kind="lunch" label="Lunch"/>
    for hour in 0..24 {
      position = @scale.percent_at(hour * 60)
      if 2.0 < position < @rule_at - 7.0 {
        <span class="hour" style.left="{position}%">"{hour}"</span>
      }
    }
    <span class="rule" style.left="{@rule_at}%"><b>{clock_time(desk.hours.rises)}</b></span>
  </div>
}

// A case is drawn in up to three pieces: before lunch, after it, and past the court's rising.
view Blocks(slot: Slot, scale: Span) {
  hours = desk.hours
  label = "{slot.case.number}"
  kind: Literal = if slot.case.is_being_heard() {
    "on"
  } else if slot.case.is_away(desk.now) or slot.case.is_on_call() {
    "away"
  } else {
    "here"
  }

  today_ends = min(slot.ends, hours.rises)

  morning = Span { from: slot.due, to: min(today_ends, hours.lunch_starts) }
  afternoon = Span { from: max(slot.due, hours.lunch_ends), to: today_ends }
  too_late = Span { from: max(slot.due, hours.rises), to: slot.ends }

  <Block span={morning} scale={scale} kind={kind} label={label}/>
  <Block span={afternoon} scale={scale} kind={kind} label={label}/>
  <Block span={too_late} scale={scale} kind="late" label={label}/>
}

view Block(span: Span, scale: Span, kind: Literal, label: Str) {
  shown = span.overlap(scale) else return
  (left, right) = (scale.percent_at(shown.from), scale.percent_at(shown.to))

  <span class="block {kind}" style.left="{left}%" style.width="{right - left}%">
    <b>{label}</b>
  </span>
}
