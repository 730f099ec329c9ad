// The notebook that's saved in the browser, and the one way to write to it.
//
// There are two kinds of save that can't be read. If the page opened on it, the page starts with
// new lists, and may write over it. If it has come since, the tab is out of date, and may not.
import json
import storage
import ./phone_clock
import ./rules/cases { Refusal }
import ./rules/notebook { LocalTime, Notebook }

const save_key = "notebook"

var blank_notebook = Notebook(phone_clock.now)

// A phone often kills its browser, and this area doesn't lose the latest taps when it does.
live slot = storage.slot(save_key, @blank_notebook, area: :unsent)

// The last save that this tab could read, or else the one that it opened on.
var known_save = Storage.get(:unsent, save_key)

live other_tabs = storage.watch(save_key, on.outside_change: reread())

pub live notebook = @slot.value
pub var is_out_of_date = false
pub live was_unreadable_on_opening = @slot.is_unreadable and not @is_out_of_date

pub type Access = may_write | out_of_date

// Looks at the save afresh. That puts the tab out of date, or ends that and loads what's saved now.
pub fn reread() -> ignorable Access {
  save = Storage.get(:unsent, save_key)
  if save != @known_save and save is some(text) and json.try_decode<Notebook>(text) is none {
    @is_out_of_date = true
    return :out_of_date
  }

  if @is_out_of_date { @slot.read_again() }
  (@known_save, @is_out_of_date) = (save, false)
  :may_write
}

// Makes a change to the newest save, as of this minute. It returns false if the tab is out of date.
pub fn write(make_change: pure fn(edit Notebook, LocalTime) fails Refusal) -> Bool {
  if reread() == :out_of_date { return false }
  time_now = phone_clock.tick()
  @slot.change(it => {
    it.follow_clock(time_now)
    make_change(edit it, time_now)
  })

  @known_save = Storage.get(:unsent, save_key)
  true
}
