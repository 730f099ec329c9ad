// The main list is in the forecast's order, which passes over parties that are away, so a row that
// was dragged there might not stay where it was dropped. This shows the clerk's own order instead.
import extra/sortable { Sortable }
import ../commands
import ../desk
import ./panels { Panel }

pub view OrderPanel() {
  live to_be_heard = desk.list.cases.filter(case => case.stage is :waiting | :not_ready)

  <Panel title="Change the order">
    if @to_be_heard.is_empty() {
      <p class="hint">"No cases are waiting to be heard."</p>
    } else {
      <p class="hint">
        "Drag a case, or tap its handle and then its new place. It keeps its number."
      </p>
    }
    <Sortable
      class="order"
      items={@to_be_heard}
      id={case => case.number}
      name={case => case.name}
      label="Cases to be heard"
      on.move={commands.tap(:move(value.id, value.before))}
    >
      view row(case) {
        <span class="entry"><span class="case-number">"{case.number}"</span>{case.name}</span>
      }
    </Sortable>
  </Panel>
}
