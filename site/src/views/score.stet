import ../desk
import ../rules/shortfall { Shortfall }

pub view Score() {
  live shortfall = Shortfall(desk.order.slots(), desk.hours, desk.now)

  <div class="scoreboard">
    <Figures/>
    if @shortfall.needs_warning() {
      <p class="shortfall">"{@shortfall.idle} min idle, {@shortfall.wont_fit} min won’t fit"</p>
    }
    <div role="status"><Reminder/></div>
  </div>
}

view Figures() {
  live spare = desk.minutes_left - desk.minutes_owed

  <dl class="score">
    <div><dt>"Minutes owed"</dt><dd>"{desk.minutes_owed}"</dd></div>
    <div><dt>"Sitting left"</dt><dd>"{desk.minutes_left}"</dd></div>
    <div class="balance" class.over={@spare < 0}>
      <dt>
        if @spare < 0 { "Over by" } else { "To spare" }
      </dt>
      <dd>"{@spare.abs()}"</dd>
    </div>
  </dl>
}

view Reminder() {
  if desk.numbers_to_ring.is_empty() { return }

  <p class="reminder">
    "Ring now: "
    for i, number in desk.numbers_to_ring key i {
      if i > 0 { ", " }
      <span>"No. {number}"</span>
    }
  </p>
}
