// The first of two touches can put another control under her thumb, which she never meant to press.
import test_tabs { BrowserTab, css, open_tab, role, wait }
import ../helpers/opening { open_phone, own_list, reopen_after }
import ../helpers/reading { away, court_button, has_dialog, last_tap, record, score }
import ../helpers/saves { find_save, reload_with }
import ../helpers/steps { change_case, choose, open_case, press_court_button, put_on_call }
import ../helpers/thumb { Spot, middle_of, scroll_to_end, touch, touch_run }

with test_tabs

test "two touches on a time send one party away, unless the second is well after the first" {
  set_time_limit(120s)
  (apart, undo, sent): (Duration, Text, Text) = each(
    (600ms, "No. 5 told 16:00", "5 till 16:00"),
    (900ms, "No. 5 told 16:00", "5 till 16:00"),
    (1.5s, "No. 4 told 12:15", "4 till 12:15; 5 till 16:00"),
  )

  tab = open_phone()
  open_case(tab, 5)
  touch_run(tab, "16:00", 2, apart)
  expect (last_tap(tab), away(tab)) == (undo, sent)
}

test "two touches on Mark ready send nobody away" {
  tab = open_phone()
  scroll_to_end(tab)
  touch_run(tab, "Mark ready, No. 6", 2)
  expect (last_tap(tab), score(tab)) == ("No. 6 ready", "310 owed, 230 left, Over by 80")
  expect away(tab) == "nobody"
}

test "two touches on Start again don't answer its question" {
  set_time_limit(120s)
  (width, height) = each((320, 568), (390, 500))
  tab = own_list([1, 1])
  tab.resize(width, height)
  tab.click("Menu")
  touch_run(tab, role(:menuitem, "Start again"), 2)
  expect tab.count(css(".case")) == 2 and has_dialog(tab)
}

test "quick touches on one control all count" {
  tab = open_phone()
  touch_run(tab, "Stroke +5 min, No. 3", 4, apart: 250ms)
  expect score(tab) == "300 owed, 230 left, Over by 70"
  touch_run(tab, "Undo", 4, apart: 250ms)
  expect score(tab) == "280 owed, 230 left, Over by 50"
}

type Scene = list | menu | case_panel | rename | add_case | order | question

// Shows the scene on a fresh practice list, and returns a selector for the things to touch in it.
fn show(tab: BrowserTab, scene: Scene) -> Text {
  reload_with(tab, none)
  match scene {
    :list => return ":is(#case-3, #case-4) :is(.heading, .place button)"
    :menu => {
      tab.click("Menu")
      return "[role=menuitem], .clock, button.court"
    }
    :case_panel => open_case(tab, 5)
    :rename => change_case(tab, 5, "Rename")
    :add_case => choose(tab, "Add a case")
    :order => choose(tab, "Change the order")
    :question => choose(tab, "Start again")
  }

  // The masthead is behind the backdrop.
  "dialog button:not(:disabled, .yellow, :has(+ .yellow), li *), .masthead"
}

// All that a touch could change.
fn state_of(tab: BrowserTab) -> (Text, Text?, Int) {
  (tab.screen(), find_save(tab), tab.count(css("input:focus")))
}

test "wherever a touch takes its control away, a second one there does nothing" {
  set_time_limit(300s)
  scene = Scene.all[each(0..Scene.all.size)]
  tab = open_phone()
  for box in tab.bounding_boxes(css(show(tab, scene))) {
    spot = Spot { x: box.x + box.width * 0.6, y: box.y + box.height / 2.0 }
    _ = show(tab, scene)
    wait(1s)
    touch(tab, spot)
    wait(800ms)
    after_one = state_of(tab)
    touch(tab, spot)
    expect state_of(tab) == after_one
  }
}

test "a touch on the next control counts just when it's a second later, or over 20 px away" {
  set_time_limit(120s)
  (pause, across, down, counts) = each(
    (999ms, 20.0, 0.0, false),
    (1s, 20.0, 0.0, true),
    (600ms, 21.0, 0.0, true),
    (600ms, 16.0, 12.0, false),
    (600ms, 16.0, 13.0, true),
  )

  tab = open_phone()
  box = tab.bounding_box("Stroke +5 min, No. 4")
  first = Spot { x: box.x.round() + 4.0, y: box.y.round() + 15.0 }
  touch(tab, first)
  wait(pause)
  touch(tab, Spot { x: first.x - across, y: first.y + down })
  expect last_tap(tab) == if counts { "No. 4 told 12:15" } else { "No. 4 stroke added" }
}

test "the second runs from the last touch that counted, and not from one that did nothing" {
  tab = open_phone()
  open_case(tab, 5)
  touch_run(tab, "16:00", 3)
  expect away(tab) == "4 till 12:15; 5 till 16:00"
}

test "a touch that misses every control doesn't stop the next one" {
  tab = open_phone()
  top = tab.bounding_box(css("#case-2 .heading")).y
  touch(tab, Spot { x: 100.0, y: top - 18.0 })
  expect not has_dialog(tab)
  wait(600ms)
  touch(tab, Spot { x: 100.0, y: top + 1.0 })
  expect has_dialog(tab)
}

test "the mouse and the keyboard can follow a touch at once" {
  tab = open_phone()
  open_case(tab, 5)
  spot = middle_of(tab, "16:00")
  touch(tab, spot)
  wait(600ms)
  if each(true, false) {
    tab.point_at(css("html"), spot.x, spot.y - tab.bounding_box(css("html")).y)
    tab.pointer_down()
    tab.pointer_up()
  } else {
    tab.press_in("Send away till 12:15, No. 4", "enter")
  }

  expect away(tab) == "4 till 12:15; 5 till 16:00"
}

test "each of a run of touches on Menu opens or closes it" {
  tab = open_phone()
  touches = each(2, 3)
  touch_run(tab, "Menu", touches)
  expect tab.is_visible(role(:menu)) == (touches == 3)
}

test "a case can be moved by a touch on its handle, and a quick one on its new place" {
  tab = open_phone()
  choose(tab, "Change the order")
  tab.tap("Move R v Dunmore")
  wait(600ms)
  tab.tap(css(".sortable-row", showing: "R v Marchetti"))
  expect last_tap(tab) == "No. 4 put before No. 3"
}

test "a double tap on Call doesn't end the case too" {
  tab = open_tab("/")
  press_court_button(tab, "End No. 2")
  tab.double_click(css("button.court"))
  expect court_button(tab) == "End No. 3: Strike off 6 strokes"
}

test "a finger's double tap on Call doesn't end the case either" {
  tab = open_tab("/")
  press_court_button(tab, "End No. 2")
  tab.tap(css("button.court"))
  wait(150ms)
  tab.tap(css("button.court"))
  expect court_button(tab) == "End No. 3: Strike off 6 strokes"
}

test "a second touch on End or Call counts just when it comes half a second or more later" {
  tab = open_tab("/")
  if each(false, true) { press_court_button(tab, "End No. 2") }
  taps_before = record(tab).size
  (pause, taps) = each((0ms, 1), (80ms, 1), (499ms, 1), (500ms, 2), (3s, 2))
  tab.tap(css("button.court"))
  wait(pause)
  tab.tap(css("button.court"))
  expect record(tab).size == taps_before + taps
}

test "the main button's half second runs from its last touch, even one that did nothing" {
  (apart, taps, owed): (Duration, List<Text>, Text) = each(
    (300ms, ["11:40 No. 2 ended"], "265 owed, 230 left, Over by 35"),
    (
      600ms,
      ["11:40 No. 3 ended", "11:40 No. 3 called on", "11:40 No. 2 ended"],
      "235 owed, 230 left, Over by 5",
    ),
  )

  tab = open_phone()
  touch_run(tab, css("button.court"), 3, apart)
  expect score(tab) == owed
  choose(tab, "Record of taps")
  expect record(tab) == taps
}

test "a double click on End doesn't ring the next case" {
  var tab = own_list([1, 1])
  put_on_call(tab, 2, 10)
  tab = reopen_after(tab, 1h)
  press_court_button(tab, "Call No. 1")
  tab.double_click(css("button.court"))
  expect (last_tap(tab), court_button(tab)) == ("No. 1 ended", "Ring No. 2: For 10:10")
}
