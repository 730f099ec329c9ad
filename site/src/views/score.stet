import ../desk

pub view Score() {
  live spare = desk.minutes_left - desk.minutes_owed

  <dl class="score">
    <div><dt>"Minutes owed"</dt><dd>"{desk.minutes_owed}"</dd></div>
    <div><dt>"Sitting left"</dt><dd>"{desk.minutes_left}"</dd></div>
    <div class="balance" class.over={@spare < 0}>
      <dt>
        if @spare < 0 { "Over by" } else { "To spare" }
      </dt>
      <dd>"{@spare.abs()}"</dd>
    </div>
  </dl>
}
