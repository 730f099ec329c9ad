// Everything that can be done to one case.
import time { TimeOfDay }
import ../commands
import ../desk
import ../rules/cases { Case, Change, notices }
import ../rules/hours { minute_of }
import ../rules/times_to_give { times_to_choose_from }
import ../wording { clock_time }
import ./estimate { Estimate }
import ./panels { Panel }

pub view CasePanel(number: Int) {
  case = desk.list.find(number) else return

  <Panel title="No. {number} · {case.name}">
    if not case.is_dealt_with() {
      <Estimate
        tally={case.tally(desk.hours, desk.now)}
        on.add={commands.change_case(number, :add_stroke)}
        on.remove={commands.change_case(number, :remove_stroke)}
      />
    }
    if case.stage is :waiting | :not_ready { <SendAway case={case}/><OnCall case={case}/> }
    if case.is_on_call() {
      <Action case={case} change={:arrive}><b>"They’re here"</b></Action>
    }
    <Actions case={case}/>
    view beside_close() {
      <button class="control" on.click={panels.open(:rename(number))}><b>"Rename"</b></button>
    }
  </Panel>
}

// A change that's refused leaves the panel open, for another try.
fn change_and_close(case: Case, change: Change) {
  if commands.change_case(case.number, change) { panels.close() }
}

view SendAway(case: Case) {
  var other_time: TimeOfDay? = none

  <section class="part">
    <h3>
      "Send away until" if case.told is some(told) { " (told {clock_time(told)})" }
    </h3>
    <div class="times">
      for until in times_to_choose_from(desk.hours, desk.now) {
        <button
          class="control"
          class.black={case.told == until}
          on.click={change_and_close(case, :send_away(until))}
        >
          <b>{clock_time(until)}</b>
        </button>
      }
    </div>
    <form
      class="controls"
      on.submit={change_and_close(case, :send_away(minute_of(@other_time else return)))}
    >
      <input type="time" aria-label="Another time" value={edit @other_time}/>
      <button class="control" disabled={@other_time is none}>"Give this " <b>"time"</b></button>
    </form>
    if case.is_away(desk.now) and not case.is_on_call() {
      <button class="control" on.click={if commands.ask_back(case.number) { panels.close() }}>
        <b>"Ask them back now"</b>
      </button>
    }
  </section>
}

view OnCall(case: Case) {
  <section class="part">
    <h3>"On call"</h3>
    <div class="controls">
      for notice in notices {
        <Action case={case} change={:go_on_call(notice)} class.black={case.notice == notice}>
          <b>"{notice} min"</b> " notice"
        </Action>
      }
    </div>
  </section>
}

fn obstacle_to_calling(case: Case) -> Text? {
  if case.is_on_call() { return "party on call" }
  if case.is_away(desk.now) { return "party is away" }
  if desk.list.is_court_busy() { "court is busy" } else { none }
}

view Actions(case: Case) {
  obstacle = obstacle_to_calling(case)

  <section class="part">
    <h3>"This case"</h3>
    <div class="controls">
      match case.stage {
        :waiting => <Action case={case} change={:call_on} disabled={obstacle is not none}>
          <b>"Call on"</b> " {obstacle else "now"}"
        </Action>
        :being_heard(_) => <Action case={case} change={:finish}>
          <b>"End"</b> " and strike off"
        </Action>
        :not_ready => <Action case={case} change={:mark_ready}>"Mark " <b>"ready"</b></Action>
        :finished(_) | :adjourned => <Action case={case} change={:mark_ready}>
          <b>"Put back"</b> " on the list"
        </Action>
      }
      if case.is_ready() {
        <Action case={case} change={:stand_down}><b>"Hold"</b> " as not ready"</Action>
      }
      if not case.is_dealt_with() {
        <Action case={case} change={:adjourn}><b>"Put off"</b> " to another day"</Action>
      }
    </div>
  </section>
}

view Action(case: Case, change: Change, children: view(), ...button) {
  <button class="control" on.click={change_and_close(case, change)} ...>children()</button>
}
