// What to do next, when the clerk's own list is new, is empty, is from another day or can't be
// read.
import locale
import widgets/dialog
import ../commands
import ../desk
import ../save
import ../wording { clock_time }
import ./panels { Which }

// They stay through any Strokes, which would otherwise leave a blank where they had been.
live shows_kept_hours =
  not desk.is_practicing and desk.day.record.all(entry => entry.tap is :on_case(_, :add_stroke))

pub view OwnListNotice() {
  if save.was_unreadable_on_opening { <UnreadableSave/> }
  if desk.is_from_another_day {
    <NewDay/>
  } else {
    if @shows_kept_hours { <KeptHours/> }
    if desk.list.cases.is_empty() { <EmptyList/> }
  }
}

view UnreadableSave() {
  <section class="part notice" role="alert">
    <h2>"What was saved here can’t be read"</h2>
    <p class="hint">
      "Your cases and the times that you gave are missing. If you carry on, both lists start afresh."
    </p>
  </section>
}

action ask_to_move_to_today(carries_over: Bool) {
  skip if running

  lost = if carries_over {
    "The times that you gave, and the cases that were ended or put off,"
  } else {
    "All of its cases, and the times that you gave,"
  }

  is_sure = await dialog.confirm(
    "Replace the list for {locale.date(desk.own_date, :month_and_day)}?",
    detail: "{lost} will be lost. Undo can’t bring them back.",
    accept: if carries_over { "Carry over" } else { "Start empty" },
    is_destructive: true,
  )

  if is_sure { commands.move_to_today(carries_over) }
}

view NewDay() {
  unheard = desk.list.cases.count(case => not case.is_dealt_with())

  <section class="part notice">
    <h2>"This is the list for {locale.date(desk.own_date, :month_and_day)}"</h2>
    <p class="hint">"Starting today’s list replaces this one, and its record."</p>
    <div class="controls">
      <button class="control" on.click={ask_to_move_to_today(carries_over: false)}>
        "Start today " <b>"empty"</b>
      </button>
      if unheard > 0 {
        <button class="control yellow" on.click={ask_to_move_to_today(carries_over: true)}>
          "Carry over " <b>{unheard.with_noun("case", "cases")}</b>
        </button>
      }
    </div>
  </section>
}

// A new day keeps the last one's hours, which may have been changed for that day alone.
view KeptHours() {
  hours = desk.hours

  <section class="kept-hours" aria-label="Today’s hours">
    <p>
      <span>"Court sits " <b>"{clock_time(hours.opens)} to {clock_time(hours.rises)}"</b></span>
      <span>
        "Lunch " <b>"{clock_time(hours.lunch_starts)} to {clock_time(hours.lunch_ends)}"</b>
      </span>
    </p>
    <button class="control" on.click={panels.open(:hours)}>"Change " <b>"hours"</b></button>
  </section>
}

table Shortcut | label: Str     | panel: Which {
  change_hours | "Change hours" | :hours
  add_case     | "Add a case"   | :add_case
}

view EmptyList() {
  (opens, rises) = (clock_time(desk.hours.opens), clock_time(desk.hours.rises))

  // It gives the hours, and a way to change them, unless `KeptHours` is doing that just above it.
  (about_hours, shortcuts): (Text, List<Shortcut>) = if @shows_kept_hours {
    ("", [:add_case])
  } else {
    (" The court sits from {opens} to {rises}.", [:change_hours, :add_case])
  }

  <section class="part notice">
    <h2>"Nothing is listed yet"</h2>
    <p class="hint">
      "This list runs on the real clock, and is kept only in this browser.{about_hours}"
    </p>
    <div class="controls">
      for shortcut in shortcuts {
        <button
          class="control"
          class.yellow={shortcut == :add_case}
          on.click={panels.open(shortcut.panel)}
        >
          <b>{shortcut.label}</b>
        </button>
      }
    </div>
  </section>
}
