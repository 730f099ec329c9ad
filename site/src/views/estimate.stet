import ../rules/cases { Tally, stroke_minutes }
import ./marks { Marks }

pub view Estimate(tally: Tally, on.add, on.remove) {
  <section class="part">
    <h3>"Estimate: {tally.unspent * stroke_minutes} min"</h3>
    <Marks tally={tally} is_one_line={true}/>
    <div class="controls">
      <button type="button" class="control" disabled={tally.unspent == 0} on.click={on.remove()}>
        "Rub out " <b>"−5 min"</b>
      </button>
      <button type="button" class="control yellow" on.click={on.add()}>
        "Stroke " <b>"+5 min"</b>
      </button>
    </div>
  </section>
}
