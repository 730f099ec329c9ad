import test_tabs { css, open_tab }
import ./helpers/opening { open_phone, own_list }
import ./helpers/steps { put_on_call, set_hours }

with test_tabs

fn name_of_case(number: Int) -> Text { css("#case-{number} .heading") }

test "after Send away or Mark ready, the focus is on that case's name" {
  tab = open_phone(320, 568)
  tab.press_in("Send away till 12:30, No. 5", "enter")
  expect tab.is_focused(name_of_case(5))
  tab.press_in("Mark ready, No. 6", "enter")
  expect tab.is_focused(name_of_case(6))
}

test "whichever control of a row is pressed, the focus stays with that case" {
  tab = open_tab("/")
  key = each("enter", "space")
  for number in 4..=11 {
    tab.press_in(css("#case-{number} .place button"), key)
    expect tab.is_focused(name_of_case(number))
    tab.press_in(css("#case-{number} .add"), key)
    expect tab.is_focused(css("#case-{number} .add"))
  }
}

test "a case's panel gives the focus back to its name, wherever its row has gone" {
  tab = open_tab("/")
  (number, controls): (Int, List<Text>) = each(
    (2, ["End and strike off"]),
    (5, ["Hold as not ready"]),
    (5, ["Put off to another day"]),
    (6, ["Mark ready"]),
    (1, ["Put back on the list"]),
    (4, ["14:00"]),
    (4, ["16:15"]),
    (3, ["30 min notice"]),
    (3, ["30 min notice", name_of_case(3), "They’re here"]),
    (4, ["Rename", "Save"]),
    (4, ["Close"]),
  )

  tab.press_in(name_of_case(number), "enter")
  for control in controls { tab.press_in(control, "enter") }

  expect tab.is_focused(name_of_case(number))
}

test "the focus follows a party that's given a time below the rule, and is then asked back" {
  tab = open_tab("/")
  tab.press_in(name_of_case(4), "enter")
  tab.type("Another time", "17:00")
  tab.press_in(each("Another time", "Give this time"), "enter")
  expect tab.is_focused(name_of_case(4))
  tab.press("enter")
  tab.press_in("Ask them back now", "enter")
  expect tab.is_focused(name_of_case(4))
}

test "the focus stays with a hearing when new hours end its pause" {
  tab = open_tab("/")
  set_hours(tab, [("Court sits", "12:00")])
  tab.press_in("Paused / Set hours", "enter")
  tab.type("Court sits", "10:00")
  tab.press_in("Set hours", "enter")
  expect tab.is_focused(name_of_case(2))
}

test "a touch or a click doesn't send the focus after a row, which would scroll the list" {
  tab = open_tab("/")
  is_touch = each(true, false)
  for (number, controls) in [
    (5, ["Stroke +5 min, No. 5", "Send away till 12:30, No. 5"]),
    (6, ["Stroke +5 min, No. 6", "Mark ready, No. 6"]),
    (3, [name_of_case(3), "Put off to another day"]),
  ] {
    for control in controls {
      if is_touch { tab.tap(control) } else { tab.click(control) }
    }

    expect not tab.is_focused(name_of_case(number))
  }
}

test "after a Ring, the focus is on that case's name" {
  tab = open_tab("/")
  put_on_call(tab, 5, 20)
  tab.press_in("On call / Ring for 12:00, No. 5", each("enter", "space"))
  expect tab.is_focused(name_of_case(5))
}

test "an empty list's Add a case keeps the focus when another tab sets the hours" {
  tab = own_list([])
  tab.focus("Add a case")
  set_hours(open_tab("/"), [("Court rises", "16:00")])
  expect tab.is_focused("Add a case")
}
