// A tab that's left open over an update may find a save that it can't read.
import random
import test_tabs { BrowserTab, css, open_tab, wait }
import ../helpers/opening { open_phone, open_with, reopen_after }
import ../helpers/reading { clock, score }
import ../helpers/saves { put_save, save_key, save_of }
import ../helpers/steps { change_case, choose, open_case, start_own_list }
import ../helpers/thumb { middle_of, scroll_to, touch }

with test_tabs

const warning = "This tab is out of date. Reload it before you go on."

// What a newer page might save: her own list, with a new kind of tap and then a time for No. 6.
fn newer(save: Str) -> Text {
  at = save.find_bytes(`,"own_date"`) else panic("the save has no date")
  record_ends = save[..at].find_last(']') else panic("the save has no record")
  taps = `,{"time":700,"tap":{"recess":10}},{"time":700,"tap":{"on_case":[6,{"send_away":930}]}}`
  "{save[..record_ends]}{taps}{save[record_ends..]}"
}

fn expect_warning_in_view(tab: BrowserTab, height: F64) {
  box = tab.bounding_box(css("p", text: warning))
  expect box.y >= 0.0 and box.y + box.height <= height
}

test "a tab that can't read a newer save says so where she can see it, and leaves the save alone" {
  set_time_limit(120s)
  tab = reopen_after(open_tab("/"), 2h + 40m)
  start_own_list(tab, [18, 4, 3, 3, 3, 3])
  tab.resize(390, 664)
  scroll_to(tab, 250.0)
  spots = ["Stroke +5 min, No. 3", "Undo", "Menu"].map(control => middle_of(tab, control))
  (save, is_heard) = (newer(save_of(tab)), each(false, true))
  put_save(tab, save, is_heard)
  expect tab.is_visible(warning) == is_heard
  for spot in spots {
    wait(1s)
    touch(tab, spot)
    expect save_of(tab) == save
    expect_warning_in_view(tab, 664.0)
  }

  expect not tab.is_visible("Use my left hand")
  expect score(tab) == "170 owed, 230 left, To spare 60"
}

// Between them, these reach the save by each of the page's ways.
type Errand =
  | skip
  | run
  | give_time
  | release
  | add_case
  | undo
  | switch_hands
  | switch_drill
  | switch_lists
  | start_again

// Takes each step but the last, and returns the control that makes the change.
fn prepare(tab: BrowserTab, errand: Errand) -> Text {
  match errand {
    :skip => "Skip 5"
    :run => "Run"
    :undo => "Undo"
    :give_time => {
      open_case(tab, 5)
      "16:00"
    }
    :add_case => {
      choose(tab, "Add a case")
      tab.type("Name", "R v Ash")
      "Add to the list"
    }
    :start_again => {
      choose(tab, "Start again")
      css("dialog button", text: "Start again")
    }
    :release => in_menu(tab, "Release till 14:00")
    :switch_hands => in_menu(tab, "Use my left hand")
    :switch_drill => in_menu(tab, "Hide the drill")
    :switch_lists => in_menu(tab, "Go to my own list")
  }
}

fn in_menu(tab: BrowserTab, item: Text) -> Text {
  tab.click("Menu")
  item
}

test "whatever she's doing, a tab saves nothing until it can read the save again" {
  set_time_limit(120s)
  tab = open_tab("/")
  tab.click("Mark ready, No. 6")
  good = save_of(tab)
  control = prepare(tab, Errand.all[each(0..Errand.all.size)])
  bad = each(newer(good), good[..200], "")
  is_heard = each(false, true)
  put_save(tab, bad, is_heard)
  if not is_heard { tab.click(control) }
  wait(3s)
  expect tab.is_visible(warning) and save_of(tab) == bad
  expect tab.stored_keys(:unsent) == [save_key]
  expect score(tab) == "310 owed, 230 left, Over by 80"

  put_save(tab, good)
  expect not tab.is_visible(warning)
  wait(1s)
  tab.click(control)
  wait(1.5s)
  expect save_of(tab) != good
}

test "through any run of saves, taps and reloads, only a save that it opened on is started afresh" {
  set_time_limit(120s)
  var rng = random.new(u64(each(0..10)))
  tab = open_tab("/")
  tab.click("Skip 5")
  good = save_of(tab)
  var is_lost = false
  for step in 0..30 {
    match rng.below(5) {
      0 => {
        put_save(tab, "damaged {step}", is_heard: rng.below(2) == 0)
        is_lost = true
      }
      1 => {
        put_save(tab, good + " ".repeat(step))
        is_lost = false
      }
      2 => {
        tab.reload()
        is_lost = false
      }
      else => {
        before = save_of(tab)
        if not tab.is_visible(warning) { tab.click("Skip 5") }
        expect (save_of(tab) == before) == is_lost and tab.is_visible(warning) == is_lost
      }
    }
  }
}

test "a practice clock that's running saves nothing, and goes on when the save can be read" {
  tab = open_tab("/")
  tab.click("Run")
  wait(2.5s)
  good = save_of(tab)
  put_save(tab, newer(good), is_heard: each(false, true))
  wait(5s)
  expect save_of(tab) == newer(good) and clock(tab) == "11:42" and tab.is_visible(warning)
  put_save(tab, good, is_heard: each(false, true))
  wait(2s)
  expect clock(tab) == "11:44" and not tab.is_visible(warning)
}

test "the warning is above an open panel, outlasts Escape, and leaves the panel as it was" {
  tab = open_phone(320, 568)
  tab.click("Skip 5")
  good = save_of(tab)
  change_case(tab, 3, "Rename")
  tab.type("Name", "R v Ash")
  put_save(tab, newer(good))
  for _ in 0..3 { tab.press("escape") }

  tab.click(css("p", text: warning))
  expect_warning_in_view(tab, 568.0)
  expect not tab.is_visible("What was saved here can’t be read")
  put_save(tab, good)
  tab.click("Save")
  expect tab.texts(css("#case-3 .title b")) == ["R v Ash"]
}

test "a tap that saves nothing also brings up the warning, in a tab that hasn't heard" {
  tab = open_tab("/")
  put_save(tab, "damaged", is_heard: false)
  tab.click(each("Menu", css("#case-3 .heading")))
  expect tab.is_visible(warning) and tab.count(css("dialog, .main-menu")) == 1
}

test "a second touch that's ignored doesn't bring up the warning, and the next that counts does" {
  tab = open_phone()
  open_case(tab, 5)
  spot = middle_of(tab, "16:00")
  touch(tab, spot)
  put_save(tab, "damaged", is_heard: false)
  for is_warned in [false, true] {
    wait(600ms)
    touch(tab, spot)
    expect tab.is_visible(warning) == is_warned
  }
}

test "a page that opened on an unreadable save is out of date once that has changed" {
  tab = open_with("damaged")
  expect not tab.is_visible(warning)
  has_saved = each(false, true)
  if has_saved { tab.click("Skip 5") }
  put_save(tab, if has_saved { "damaged" } else { "damaged further" })
  expect tab.is_visible(warning)
}

test "a change that couldn't be saved isn't written later, over a save that can't be read" {
  tab = open_tab("/")
  tab.set_storage_full(true)
  tab.click("Mark ready, No. 6")
  tab.set_storage_full(false)
  put_save(tab, "damaged", is_heard: each(false, true))
  wait(2m)
  tab.hide()
  tab.reload()
  expect save_of(tab) == "damaged"
}
