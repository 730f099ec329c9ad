// The forms that add a case and correct its name.
import unicode
import ../desk
import ../rules/cases { Tally }
import ./estimate { Estimate }
import ./panels { Panel }

// This stays open after each case, since a list is usually entered all at once.
pub view AddCasePanel() {
  var name = ""
  var matter = ""
  var strokes: Size = 0
  var receipt = ""

  fn add() {
    if not desk.tap(:add_case(unicode.trim(@name), unicode.trim(@matter), @strokes)) { return }
    @receipt = "{unicode.trim(@name)} is No. {desk.list.cases.size} on the list."
    (@name, @matter, @strokes) = ("", "", 0)
    Window.focus("case-name")
  }

  <Panel title="Add a case">
    <form class="part" on.submit={add()}>
      <p class="hint" role="status">{@receipt}</p>
      <NameFields name={edit @name} matter={edit @matter}/>
      <Estimate
        tally={Tally { unspent: @strokes }}
        on.add={@strokes += 1}
        on.remove={@strokes -= 1}
      />
      <button class="control black" disabled={unicode.trim(@name).is_empty()}>
        <b>"Add to the list"</b>
      </button>
    </form>
  </Panel>
}

pub view RenamePanel(number: Int) {
  var name = desk.list.find(number)?.name else ""
  var matter = desk.list.find(number)?.matter else ""

  fn save() {
    desk.change_case(number, :rename(unicode.trim(@name), unicode.trim(@matter)))
    panels.close()
  }

  <Panel title="Rename No. {number}">
    <form class="part" on.submit={save()}>
      <NameFields name={edit @name} matter={edit @matter}/>
      <button class="control black" disabled={unicode.trim(@name).is_empty()}><b>"Save"</b></button>
    </form>
  </Panel>
}

view NameFields(edit name: Text, edit matter: Text) {
  <label>"Name" <input id="case-name" autofocus autocomplete="off" value={edit @name}/></label>
  <label>"Matter" <input autocomplete="off" value={edit @matter}/></label>
}
