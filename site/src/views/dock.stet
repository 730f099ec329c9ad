// The controls that stay at the bottom of the screen, within reach of a thumb.
import icons { Icon }
import ../desk
import ../wording { describe }

pub view Dock() {
  <footer class="dock">
    <div class="main-controls"><UndoButton/></div>
  </footer>
}

// Its small print names the last tap, which also confirms that the tap landed where it was meant
// to.
view UndoButton() {
  last_tap = desk.day.record.last().map(entry => describe(entry.tap)) else "Nothing to take back"

  <button
    class="control"
    aria-label="Undo"
    aria-describedby="last-tap"
    disabled={desk.day.record.is_empty()}
    on.click={desk.undo()}
  >
    <b><Icon name={icons.undo_2}/>" Undo"</b>
    <span id="last-tap" class="detail">{last_tap}</span>
  </button>
}
