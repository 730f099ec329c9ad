import test_tabs { css, role }
import ./helpers/opening { open_phone }
import ./helpers/reading { last_tap }
import ./helpers/steps { choose, open_case, put_on_call }

with test_tabs

test "a long name fits a small phone, and every control is big enough for a thumb" {
  tab = open_phone(320, 780)
  open_case(tab, 3)
  tab.click("Rename")
  tab.type("Name", "W".repeat(60))
  tab.click("Save")
  expect not tab.overflows_horizontally(css("html"))
  for box in tab.bounding_boxes(css("button")) { expect box.width >= 44.0 and box.height >= 44.0 }

  open_case(tab, 3)
  expect not tab.overflows_horizontally(css(".panel-body"))
}

test "the whole menu fits a small phone, with Release, for either hand" {
  set_time_limit(120s)
  tab = open_phone(320, 568)
  if each(false, true) { choose(tab, "Use my left hand") }
  tab.click("Menu")
  (menu, items) = (tab.bounding_box(css(".main-menu")), tab.bounding_boxes(role(:menuitem)))
  expect menu.y >= 0.0 and menu.y + menu.height <= 568.0 and items.size == 10
  expect menu.x >= 0.0 and menu.x + menu.width <= 320.0
  for item in items {
    expect item.y >= menu.y and item.y + item.height <= menu.y + menu.height
    expect item.height >= 44.0
  }

  tab.tap(role(:menuitem, "Release till 14:00"))
  expect last_tap(tab) == "5 released till 14:00"
  expect not tab.overflows_horizontally(css("#last-tap"))
  for target in ["Undo", "Menu", role(:menuitem, "Go to my own list")] { tab.tap(target) }

  expect tab.count(css(".case")) == 0
}

test "Undo and the main button share the foot of the screen equally, whatever they say" {
  tab = open_phone(width: each(320, 390))
  for _ in 0..2 {
    (undo, main) = (tab.bounding_box("Undo"), tab.bounding_box(css("button.court")))
    expect (undo.width - main.width).abs() < 1.0 and undo.height == main.height
    tab.click(css("button.court"))
  }
}

test "using the menu doesn't scroll the list" {
  tab = open_phone(390, 780)
  place = tab.bounding_box(css("#case-3"))
  choose(tab, "Sitting hours")
  tab.click("Close")
  expect tab.bounding_box(css("#case-3")) == place
}

test "the controls move to the left for a left hand, and stay there" {
  tab = open_phone(390, 780)
  controls = ["Stroke +5 min, No. 3", css("button.court")]
  for control in controls { expect tab.bounding_box(control).x > 190.0 }

  choose(tab, "Use my left hand")
  tab.reload()
  for control in controls { expect tab.bounding_box(control).x < 20.0 }
}

test "a party on call fits a phone, in its row and in its panel" {
  tab = open_phone(each(320, 390), 780)
  put_on_call(tab, 5, 20)
  for part in ["html", "#case-5 .on-call", "#case-5 .notes", ".score > :first-child"] {
    expect not tab.overflows_horizontally(css(part))
  }

  open_case(tab, 5)
  expect not tab.overflows_horizontally(css(".panel-body"))
}
