// A tab that's left open over an update may find a save that it can't read.
import test_tabs { BrowserTab, css, open_tab, wait }
import ./reading { choose, last_tap, own_list, score }
import ./thumb { middle_of, scroll_to, touch }

with test_tabs

const warning = "This tab is out of date. Reload it before you go on."

fn save_of(tab: BrowserTab) -> Text {
  tab.stored(:unsent, "notebook") else panic("there's no save")
}

// What a newer page might save: her own list, with a new kind of tap and then a time for No. 6.
fn newer(save: Str) -> Text {
  at = save.find_bytes(`,"own_date"`) else panic("the save has no date")
  record_ends = save[..at].find_last(']') else panic("the save has no record")
  taps = `,{"time":700,"tap":{"recess":10}},{"time":700,"tap":{"on_case":[6,{"send_away":930}]}}`
  "{save[..record_ends]}{taps}{save[record_ends..]}"
}

fn expect_warning_in_view(tab: BrowserTab, height: F64) {
  box = tab.bounding_box(css("*", text: warning))
  expect box.y >= 0.0 and box.y + box.height <= height
}

test "a tab that can't read a newer save says so where she can see it, and leaves the save alone" {
  set_time_limit(120s)
  open_tab("/").close()
  wait(2h + 40m)
  tab = own_list([18, 4, 3, 3, 3, 3])
  tab.resize(390, 664)
  scroll_to(tab, 250.0)
  spots = ["Stroke +5 min, No. 3", "Undo", "Menu"].map(control => middle_of(tab, control))
  (save, is_heard) = (newer(save_of(tab)), each(false, true))
  tab.store(:unsent, "notebook", save, is_heard)
  expect tab.is_visible(warning) == is_heard
  for spot in spots {
    wait(1s)
    touch(tab, spot)
    expect save_of(tab) == save
    expect_warning_in_view(tab, 664.0)
  }

  expect not tab.is_visible("Use my left hand")
  expect score(tab) == "170 owed, 230 left, To spare 60"
}
