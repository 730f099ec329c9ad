// The forms that add a case and correct its name.
import unicode
import ../commands
import ../desk
import ../rules/cases { Change, Tally }
import ../rules/day { Day }
import ./estimate { Estimate }
import ./panels { Panel }

data Draft { name: Text = "", matter: Text = "", strokes: Size = 0 }

// This outlasts its panel, which a stray tap can close.
var new_case = Draft {}

// This stays open after each case, since a list is usually entered all at once.
pub view AddCasePanel() {
  var receipt = ""

  fn add() {
    (name, matter) = (unicode.trim(@new_case.name), unicode.trim(@new_case.matter))
    if not commands.tap(:add_case(name, matter, @new_case.strokes)) { return }
    @receipt = "{name} is No. {desk.list.cases.size} on the list."
    @new_case = Draft {}
    Window.focus("case-name")
  }

  <Panel title="Add a case">
    <form class="part" on.submit={add()}>
      <p class="hint" role="status">{@receipt}</p>
      <NameFields name={edit @new_case.name} matter={edit @new_case.matter}/>
      <Estimate
        tally={Tally { unspent: @new_case.strokes }}
        on.add={@new_case.strokes += 1}
        on.remove={@new_case.strokes -= 1}
      />
      <button class="control black" disabled={unicode.trim(@new_case.name).is_empty()}>
        <b>"Add to the list"</b>
      </button>
    </form>
  </Panel>
}

pub view RenamePanel(number: Int) {
  var name = desk.list.find(number)?.name else ""
  var matter = desk.list.find(number)?.matter else ""

  fn save(opened_on: Day) {
    renaming = Change.rename(unicode.trim(@name), unicode.trim(@matter))
    commands.save_form(:on_case(number, renaming), opened_on)
    panels.close()
  }

  <Panel title="Rename No. {number}">
    view form(opened_on) {
      <form class="part" on.submit={save(opened_on)}>
        <NameFields name={edit @name} matter={edit @matter}/>
        <button class="control black" disabled={unicode.trim(@name).is_empty()}>
          <b>"Save"</b>
        </button>
      </form>
    }
  </Panel>
}

view NameFields(edit name: Text, edit matter: Text) {
  <label>"Name" <input id="case-name" autofocus autocomplete="off" value={edit @name}/></label>
  <label>"Matter" <input autocomplete="off" value={edit @matter}/></label>
}
