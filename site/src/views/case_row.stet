// One numbered row. A case has a slot only if it's ready.
import icons { Icon }
import ../desk
import ../rules/cases { Case, stroke_minutes }
import ../rules/forecast { Slot }
import ../wording { clock_time }
import ./marks { Marks }
import ./panels
import ./row_controls { Offer, RowControls, offer_for }
import ./row_focus { name_id }

pub view CaseRow(case: Case, slot: Slot? = none) {
  live tally = case.tally(desk.hours, desk.now)
  live reached = if slot is some(it) and it.is_reached(desk.hours) { slot } else { none }
  live offer = offer_for(case, slot, desk.hours, desk.now)

  <li
    id="case-{case.number}"
    class="case"
    class.in-court={case.is_being_heard()}
    class.dealt-with={case.is_dealt_with()}
  >
    <button
      id={name_id(case.number)}
      class="plain heading"
      aria-haspopup="dialog"
      on.click={panels.open_from_row(:case(case.number), case.number, event)}
    >
      <span class="case-number">"{case.number}"</span>
      <span class="title"><b>{case.name}</b><small>{case.matter}</small></span>
      <Standing case={case} reached={@reached}/>
      <Icon name={icons.chevron_right}/>
    </button>
    <div class="workings">
      <div class="count">
        <Marks tally={@tally} short={@reached?.strokes_short(desk.hours, desk.now) else 0}/>
        <p class="notes">
          <Minutes case={case}/>
          if @reached is some(turn) { <Warnings slot={turn}/> }
          <TimeGiven case={case} offer={@offer}/>
          if case.notice is some(notice) { " · " <span class="notice">"{notice} min notice"</span> }
        </p>
      </div>
      if not case.is_dealt_with() { <RowControls number={case.number} offer={@offer}/> }
    </div>
  </li>
}

// Answers "When will we be heard?"
view Standing(case: Case, reached: Slot?) {
  <span class="standing">
    match case.stage {
      :waiting => if reached is some(slot) {
        "Due " <b>{clock_time(slot.due)}</b>
      } else {
        <em>"Not reached"</em>
      }
      :being_heard(since) => "On since " <b>{clock_time(since)}</b>
      :finished(time) => "Ended " <b>{clock_time(time)}</b>
      :not_ready => "Not ready"
      :adjourned => "Another day"
    }
  </span>
}

view Minutes(case: Case) {
  heard = case.minutes_heard(desk.hours, desk.now)
  overrun = case.minutes_overrun(desk.hours, desk.now)

  if case.is_dealt_with() {
    <span>
      if heard > 0 { "Took {heard} min" } else { "Took no time" }
    </span>
  } else if overrun > 0 {
    <em>"Overrun by {overrun} min"</em>
  } else if case.strokes == 0 {
    <em>"No estimate"</em>
  } else {
    <b>"{case.tally(desk.hours, desk.now).unspent * stroke_minutes} min"</b>
  }
}

// A row that's stamped "Away till" already shows the time.
view TimeGiven(case: Case, offer: Offer) {
  time = case.told else return

  if case.stage is :waiting | :not_ready and offer is not :away(_) { " · told {clock_time(time)}" }
}

view Warnings(slot: Slot) {
  short = slot.minutes_short(desk.hours, desk.now)

  if short > 0 {
    " · " <em>"{short} won’t fit"</em>
  } else if slot.due < desk.hours.lunch_starts < desk.hours.lunch_ends < slot.ends {
    " · breaks for lunch"
  }
}
