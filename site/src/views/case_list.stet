// The list in the order that it should be heard, with the heavy rule where the day runs out.
import ../desk
import ../rules/cases { Case }
import ../rules/running_order { Gap }
import ../wording { clock_time }
import ./case_row { CaseRow }

pub view CaseList() {
  <div class="case-list" tabindex="-1">
    <ol class="reached" aria-label="Reached today">
      for turn in desk.order.reached key turn.slot.case.number {
        for i, gap in turn.gaps_before key i { <GapRow gap={gap}/> }
        <CaseRow case={turn.slot.case} slot={turn.slot}/>
      }
    </ol>
    <HeavyRule/>
    <ol class="not-reached" aria-label="Not reached">
      for slot in desk.order.not_reached key slot.case.number {
        <CaseRow case={slot.case} slot={slot}/>
      }
    </ol>
    <Group
      title="Not ready, so not counted"
      cases={desk.list.cases.filter(it => it.stage == :not_ready)}
    />
    <Group title="Dealt with" cases={desk.list.cases.filter(it => it.is_dealt_with())}/>
  </div>
}

view GapRow(gap: Gap) {
  <li class="gap">
    match gap {
      :idle(minutes) => <span class="idle">"Court idle for {minutes} min"</span>
      :lunch => <span>
        "Lunch, {clock_time(desk.hours.lunch_starts)} to {clock_time(desk.hours.lunch_ends)}"
      </span>
    }
  </li>
}

view HeavyRule() {
  below = desk.order.not_reached.size

  <div class="heavy-rule">
    <h2>"Day runs out at {clock_time(desk.hours.rises)}"</h2>
    if below > 0 { <span>"{below} not reached"</span> }
  </div>
}

view Group(title: Str, cases: List<Case>) {
  if cases.is_empty() { return }

  <section>
    <h2 class="section-title">{title}</h2>
    <ol>
      for case in cases { <CaseRow case={case}/> }
    </ol>
  </section>
}
