// Keeps the keyboard's place. A change can remove the control that made it, or draw its row afresh
// in another part of the list, so the focus is sent to the case's name. A finger or a mouse keeps
// its own place, and moving the focus would scroll the list from under it.

pub fn name_id(number: Int) -> HtmlName { "case-{number}-name" }

pub fn focus_name(number: Int) { Window.focus(name_id(number)) }

// A key's click counts no presses, but a finger's may count none either.
pub fn is_by_keyboard(press: PointerEvent) -> Bool { press.click_count == 0 and not press.touch }
