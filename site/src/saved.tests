// The list is replayed from the saved taps, so a change to a rule can alter a day that's already on
// someone's phone, even if it still reads. This is such a day, with a tap of every kind.
import test_tabs { css, open_tab }
import ./helpers/opening { open_with }
import ./helpers/reading { away, clock, last_tap, notes, rows, score, strokes, title }
import ./helpers/saves { unread_save }
import ./helpers/steps { choose, open_case, set_hours }

with test_tabs

const saved_notebook: Str = embed "saved_notebook.json"

test "a day that's already saved opens as it was left" {
  tab = open_with(saved_notebook)
  expect score(tab) == "75 owed, 255 left, To spare 180"
  expect rows(tab, ".case-list") == [
    "3 On since 10:50", "5 Due 11:15", "2 Due 11:35", "4 Due 12:15", "1 Ended 10:20",
    "6 Another day",
  ]
  expect (strokes(tab, 2), strokes(tab, 3)) == ("2 spent, 5 unspent", "2 spent, 3 unspent")
  expect title(tab, 3) == ["R v Cedar", "Sentence"]
  expect last_tap(tab) == "Hours set, rising at 16:00"
}

// The page wrote this when a case kept only a total for its hearings that had stopped.
const saved_before_spells: Str = embed "saved_before_spells.json"

test "a day that was saved before cases kept their spells opens, and is recounted" {
  tab = open_with(saved_before_spells)
  expect (tab.count(css(".case")), away(tab)) == (11, "8 till 15:00")
  expect (strokes(tab, 8), score(tab)) == ("12 spent, 1 overrun", "205 owed, 135 left, Over by 70")
  expect notes(tab, 1) == "Took 90 min"
  set_hours(tab, [("Court sits", "10:20")])
  tab.reload()
  expect notes(tab, 1) == "Took 70 min"
}

test "the record marks a saved tap that can no longer be made, and no other" {
  tab = open_with(saved_before_spells)
  tab.click("Stroke +5 min, No. 8")
  choose(tab, "Record of taps")
  expect tab.texts(css("dialog .record li"))[..4] == [
    "14:15 No. 8 stroke added",
    "14:15 No. 8 told 15:00",
    "14:15 No. 8 stroke rubbed out · Not counted",
    "14:15 Hours set, rising at 16:30",
  ]
  expect tab.texts(css("dialog .record em")) == ["Not counted"]
}

const saved_before_on_call: Str = embed "saved_before_on_call.json"

test "a day that was saved before parties could go on call opens as it was" {
  tab = open_with(saved_before_on_call)
  expect (score(tab), last_tap(tab)) == ("270 owed, 225 left, Over by 45", "No. 3 stroke added")
  expect rows(tab, ".reached")[..3] == ["3 Due 11:45", "4 Due 12:20", "5 Due 12:35"]
  expect tab.texts(css(".place"))[..3] == ["Stay close", "Send away till 12:15", "Away till 12:30"]
}

test "a saved list isn't shown if it was edited to put the hearing on call" {
  on = `{"being_heard": 690}`
  tab = open_with(saved_before_on_call.replace(on, on + `, "notice": 10`))
  expect tab.is_visible(warning)
}

const saved_before_release: Str = embed "saved_before_release.json"

test "a day that was saved before cases could be released opens as it was" {
  tab = open_with(saved_before_release)
  expect (score(tab), last_tap(tab)) == ("280 owed, 230 left, Over by 50", "No. 9 told 15:00")
  expect notes(tab, 4) == "15 min · told 11:40"
  expect tab.texts(css(".place"))[3..7]
    == ["Away till 12:10", "Send away till 14:15", "On call Ring for 12:00", "Away till 15:00"]
}

test "a stroke stays rubbed out, even if later hours would have spent it" {
  tab = open_tab("/")
  set_hours(tab, [("Court sits", "12:00")])
  open_case(tab, 2)
  for _ in 0..4 { tab.click("Rub out −5 min") }

  tab.click("Close")
  set_hours(tab, [("Court sits", "10:00")])
  choose(tab, "Record of taps")
  expect strokes(tab, 2) == "1 spent, 1 overrun" and not tab.is_visible("Not counted")
}

test "a saved list isn't shown if it was edited to break a rule" {
  (good, bad) = each(
    (`"number": 2`, `"number": 1`),
    (`"number": 2`, `"number": 3`),
    (`"stage": "waiting"`, `"stage": {"being_heard": 600}`),
  )

  tab = open_with(saved_notebook.replace(good, bad))
  expect score(tab) == "280 owed, 230 left, Over by 50"
}

const warning = "What was saved here can’t be read"

test "the clerk is told if her save can't be read, and its text is kept" {
  damaged = saved_notebook[..200]
  tab = open_with(damaged)
  expect tab.is_visible(warning)
  tab.click("Stroke +5 min, No. 3")
  expect not tab.is_visible(warning) and unread_save(tab) == damaged
}

test "whichever line of a save is lost, the page shows that day or says that it can't" {
  var lines = saved_notebook.lines()
  _ = lines.remove(each(0..lines.size))
  tab = open_with(lines.join("\n"))
  shows_saved_day = clock(tab) == "11:00"
  expect tab.is_visible(warning) != shows_saved_day
}
