// What to do next, when the clerk's own list is new, is empty, is from another day or can't be
// read.
import locale
import widgets/dialog
import ../commands
import ../desk
import ../save
import ../wording { clock_time }
import ./panels

// They stay through any Strokes, which would otherwise leave a blank where they had been.
live shows_kept_hours =
  not desk.is_practicing and desk.day.record.all(entry => entry.tap is :on_case(_, :add_stroke))

pub view OwnListNotice() {
  if save.was_unreadable_on_opening { <UnreadableSave/> }
  if desk.is_from_another_day {
    <NewDay/>
  } else {
    if @shows_kept_hours { <KeptHours/> }
    if desk.list.cases.is_empty() { <EmptyList/> }
  }
}

view UnreadableSave() {
  <section class="part notice" role="alert">
    <h2>"What was saved here can’t be read"</h2>
    <p class="hint">
      "Your cases and the times that you gave are missing. If you carry on, both lists start afresh."
    </p>
  </section>
}

action ask_to_move_to_today(carries_over: Bool) {
  skip if running

  lost = if carries_over {
    "The times that you gave, and the cases that were ended or put off,"
  } else {
    "All of its cases, and the times that you gave,"
  }

  is_sure = await dialog.confirm(
    "Replace the list for {locale.date(desk.own_date, :month_and_day)}?",
    detail: "{lost} will be lost. Undo can’t bring them back.",
    accept: if carries_over { "Carry over" } else { "Start empty" },
    is_destructive: true,
  )

  if is_sure { commands.move_to_today(carries_over) }
}

view NewDay() {
  unheard = desk.list.cases.count(case => not case.is_dealt_with())

  <section class="part notice">
    <h2>"This is the list for {locale.date(desk.own_date, :month_and_day)}"</h2>
    <p class="hint">"Starting today’s list replaces this one, and its record."</p>
    <div class="controls">
      <button class="control" on.click={ask_to_move_to_today(carries_over: false)}>
        "Start today " <b>"empty"</b>
      </button>
      if unheard > 0 {
        <button class="control yellow" on.click={ask_to_move_to_today(carries_over: true)}>
          "Carry over " <b>{unheard.with_noun("case", "cases")}</b>
        </button>
      }
    </div>
  </section>
}

// A new day keeps the last one's hours, which may have been changed for that day alone.
view KeptHours() {
  hours = desk.hours

  <section class="kept-hours" aria-label="Today’s hours">
    <p>
      <span>"Court sits " <b>"{clock_time(hours.opens)} to {clock_time(hours.rises)}"</b></span>
      <span>
        "Lunch " <b>"{clock_time(hours.lunch_starts)} to {clock_time(hours.lunch_ends)}"</b>
      </span>
    </p>
    <button class="control" on.click={panels.open(:hours)}>"Change " <b>"hours"</b></button>
  </section>
}

view EmptyList() {
  <section class="part notice">
    <h2>"Nothing is listed yet"</h2>
    <p class="hint">
      "This list runs on the real clock, and is kept only in this browser."
      if not @shows_kept_hours {
        " The court sits from {clock_time(desk.hours.opens)} to {clock_time(desk.hours.rises)}."
      }
    </p>
    <div class="controls">
      if not @shows_kept_hours {
        <button class="control" on.click={panels.open(:hours)}><b>"Change hours"</b></button>
      }
      <button class="control yellow" on.click={panels.open(:add_case)}><b>"Add a case"</b></button>
    </div>
  </section>
}
