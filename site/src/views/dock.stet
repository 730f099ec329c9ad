// The controls that stay at the bottom of the screen, within reach of a thumb.
import icons { Icon }
import ../commands
import ../desk
import ../wording { describe }
import ./clock { PracticeClock, RealClock }
import ./court_button { CourtButton }
import ./drill_card { DrillCard }
import ./main_menu { MainMenu }

pub view Dock() {
  <footer class="dock">
    if desk.is_practicing and not desk.is_drill_hidden { <DrillCard/> }
    <div class="clock-controls">
      if desk.is_practicing { <PracticeClock/> } else { <RealClock/> }
      <MainMenu/>
    </div>
    <div class="main-controls"><UndoButton/><CourtButton/></div>
  </footer>
}

// Its small print names the last tap, which also confirms that the tap landed where it was meant
// to.
view UndoButton() {
  last_tap = desk.day.record.last().map(entry => describe(entry.tap)) else "Nothing to take back"

  <button
    class="control"
    aria-label="Undo"
    aria-describedby="last-tap"
    disabled={desk.day.record.is_empty()}
    on.click={commands.undo()}
  >
    <b><Icon name={icons.undo_2}/>" Undo"</b>
    <span id="last-tap" class="detail">{last_tap}</span>
  </button>
}
