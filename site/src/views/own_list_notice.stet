// What to do next, when the clerk's own list is empty or is left over from another day.
import locale
import ../desk
import ../wording { clock_time }
import ./panels

pub view OwnListNotice() {
  if desk.is_from_another_day { <NewDay/> } else if desk.list.cases.is_empty() { <EmptyList/> }
}

view NewDay() {
  unheard = desk.list.cases.count(case => not case.is_dealt_with())

  <section class="part notice">
    <h2>"This is the list for {locale.date(desk.own_date, :month_and_day)}"</h2>
    <p class="hint">"Starting today’s list replaces this one, and its record."</p>
    <div class="controls">
      <button class="control" on.click={desk.move_to_today(carries_over: false)}>
        "Start today " <b>"empty"</b>
      </button>
      if unheard > 0 {
        <button class="control yellow" on.click={desk.move_to_today(carries_over: true)}>
          "Carry over " <b>{unheard.with_noun("case", "cases")}</b>
        </button>
      }
    </div>
  </section>
}

view EmptyList() {
  <section class="part notice">
    <h2>"Nothing is listed yet"</h2>
    <p class="hint">
      "This list runs on the real clock, and is kept only in this browser. The court sits from "
      "{clock_time(desk.hours.opens)} to {clock_time(desk.hours.rises)}."
    </p>
    <div class="controls">
      <button class="control" on.click={panels.open(:hours)}><b>"Change hours"</b></button>
      <button class="control yellow" on.click={panels.open(:add_case)}><b>"Add a case"</b></button>
    </div>
  </section>
}
