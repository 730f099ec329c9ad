// Draws a tally as five-bar gates.
import ../rules/cases { Tally }

type Mark = spent | unspent | short | struck | overrun

// The last `short` of the unspent strokes are those that the day has no room for.
fn marks_of(tally: Tally, short: Int) -> List<Mark> {
  runs = [
    (tally.spent, Mark.spent),
    (tally.unspent - short, Mark.unspent),
    (short, Mark.short),
    (tally.struck, Mark.struck),
    (tally.overrun, Mark.overrun),
  ]

  runs.flat_map(((count, mark)) => List.filled(count, mark))
}

fn spoken(tally: Tally) -> Text {
  others = [(tally.spent, "spent"), (tally.struck, "struck off"), (tally.overrun, "overrun")]
  var text = "{tally.unspent.with_noun("stroke", "strokes")} unspent"
  for (count, word) in others {
    if count > 0 { text.add(", {count} {word}") }
  }

  text
}

pub view Marks(tally: Tally, short: Int = 0, is_one_line: Bool = false) {
  live marks = marks_of(tally, short)

  <span class="marks" class.one-line={is_one_line} role="img" aria-label={spoken(tally)}>
    for gate in 0..@marks.size.ceil_div(5) {
      <svg viewBox="0 0 40 32">
        for position in gate * 5..min(gate * 5 + 5, @marks.size) {
          <Stroke mark={@marks[position]} position={position}/>
        }
      </svg>
    }
  </span>
}

view Stroke(mark: Mark, position: Int) {
  // Each stroke leans a little, and always the same way, as if it were drawn by hand.
  lean = F64(position * 5 % 7 - 3) * 0.22
  x = F64(position % 5 * 8 + 8)

  if position % 5 == 4 {
    <line class="stroke {mark.name}" pathLength="12" x1="2" y1={24.0 + lean} x2="38" y2="8"/>
  } else {
    <line class="stroke {mark.name}" pathLength="12" x1={x + lean} y1="3" x2={x - lean} y2="29"/>
  }
  if mark == :struck {
    <line class="strike" x1={x - 5.0} y1="16" x2={x + 5.0} y2="16"/>
  }
}
