@import "stet/look";

@palette { color: #ffd21f; gray: warm; buttons: ink }

/* A workshop manual is printed in black, with safety yellow for controls and red for warnings.
   Blue is the ink of the stamp on a party that has been sent away. */
:root {
  --ink: #16140f;
  --paper: #fbf8ef;
  --shade: #ece7d8;
  --faint: #a9a392;
  --soft-ink: #5c574a;
  --yellow: #ffd21f;
  --pale-yellow: #fff2b8;
  --red: #c2260f;
  --blue: #1b459c;
  --line: 2px solid var(--ink);
  --hairline: 1px solid var(--ink);
  --hatch: repeating-linear-gradient(135deg, var(--faint) 0 1px, transparent 1px 6px);
  --edge: 0.75rem;
  --radius: 0px;
  --font-sans: "Helvetica Neue", Helvetica, Arial, sans-serif;
  --font-heading: "Avenir Next Condensed", "Roboto Condensed", "Arial Narrow",
    "Liberation Sans Narrow", "Bahnschrift SemiCondensed", sans-serif-condensed, sans-serif;
  --label: 700 0.8rem/1.15 var(--font-heading);
}

/* Quick taps are how strokes are added, so they mustn't zoom the page. */
html { touch-action: manipulation }

h1, h2 {
  margin: 0;
  font: 700 1.3rem/1.2 var(--font-heading);
  letter-spacing: 0.02em;
  text-transform: uppercase;
}

.spread {
  display: flex;
  justify-content: center;
  gap: 1.5rem;
  background: conic-gradient(from 90deg at 1px 1px, var(--shade) 25%, #ddd7c4 0) 0 0 / 1.5rem 1.5rem;
  color: var(--ink);
  font-variant-numeric: tabular-nums;
}

.tally-sheet {
  display: flex;
  flex-direction: column;
  width: min(100%, 34rem);
  background: var(--paper);
  box-shadow: 0 0 0 2px var(--ink);
}

.masthead {
  display: flex;
  align-items: center;
  justify-content: space-between;
  gap: 0.5rem;
  padding: 0.45rem var(--edge);
  background: var(--yellow);
}

.masthead h1 { font-size: clamp(1rem, 5.2vw, 1.4rem) }

.masthead p {
  margin: 0;
  padding: 0.15rem 0.4rem;
  border: var(--line);
  font: var(--label);
  text-transform: uppercase;
}

.pinned {
  position: sticky;
  top: 0;
  z-index: 2;
  border-bottom: var(--line);
  background: var(--paper);
}

/* A phone on its side has no room to pin the score. */
@media (height < 30rem) {
  .pinned { position: static }
}

.section-title { padding-bottom: 0.2rem; border-bottom: var(--line); font-size: 1.05rem }

.case-number {
  display: inline-grid;
  flex: none;
  place-items: center;
  width: 2.1rem;
  height: 2.1rem;
  border: var(--line);
  border-radius: 50%;
  font: 700 1.2rem/1 var(--font-heading);
}

.in-court .case-number { background: var(--ink); color: var(--yellow) }

/* A control has small capitals, and one large word or figure in a <b>. */
.control {
  display: flex;
  flex-direction: column;
  align-items: center;
  justify-content: center;
  gap: 0;
  height: auto;
  min-height: 3.1rem;
  padding: 0 0.25rem;
  border: var(--line);
  border-radius: 4px;
  background: #fff;
  box-shadow: 0 3px 0 var(--ink);
  color: var(--ink);
  font: var(--label);
  letter-spacing: 0.02em;
  text-transform: uppercase;
  white-space: nowrap;
  user-select: none;
}

.control b { font-size: clamp(1.1rem, 5.7vw, 1.4rem); font-weight: 700; line-height: 1.05 }
.control small { color: inherit; font-size: 0.8rem; font-weight: 700 }

.control svg {
  display: inline;
  width: 0.85em;
  height: 0.85em;
  stroke-width: 3;
  vertical-align: -0.06em;
}

.control.yellow { background: var(--yellow) }
.control.black { background: var(--ink); box-shadow: 0 3px 0 var(--soft-ink); color: var(--paper) }

.control .detail {
  max-width: 100%;
  overflow: hidden;
  font: 400 0.78rem/1.25 var(--font-sans);
  letter-spacing: 0;
  text-overflow: ellipsis;
  text-transform: none;
}

button.control:active { box-shadow: none; translate: 0 3px }

button.control:disabled {
  border-color: var(--faint);
  background: none;
  box-shadow: none;
  color: var(--soft-ink);
  opacity: 1;
  translate: none;
}

/* A toast goes at the top, where it can't cover a control. */
.toasts { --toasts-inset: 0.5rem 0.5rem auto auto }
.toast, dialog.confirm { border: 3px solid var(--ink); background: var(--paper) }
dialog.confirm h2 { margin-bottom: 1.2rem }

.confirm-buttons button {
  flex: 1;
  min-height: 3.1rem;
  border: var(--line);
  border-radius: 4px;
  box-shadow: 0 3px 0 var(--ink);
  font: 700 1.25rem var(--font-heading);
  text-transform: uppercase;
}

.part { display: grid; grid-template-columns: minmax(0, 1fr); gap: 0.55rem }
.part > .control { width: 100% }

.part h3 {
  margin: 0;
  font: 700 1rem/1.2 var(--font-heading);
  letter-spacing: 0.04em;
  text-transform: uppercase;
}

.controls { display: flex; flex-flow: row nowrap; align-items: stretch; gap: 0.5rem }
.controls > * { flex: 1; align-self: stretch; min-width: 0 }
.controls > .control { white-space: normal }

.left-handed :is(.workings, .main-controls, .clock-controls) { flex-direction: row-reverse }
.left-handed .clock { text-align: end }

input {
  min-height: 3.1rem;
  border: var(--line);
  background: #fff;
  color: var(--ink);
  caret-color: var(--ink);
  font: 700 1.25rem var(--font-heading);
}

:focus-visible { outline: 3px solid var(--blue); outline-offset: 2px }

label {
  gap: 0.2rem;
  font: 700 1rem/1.2 var(--font-heading);
  letter-spacing: 0.04em;
  text-transform: uppercase;
}

.hint { margin: 0; font-size: 0.9rem; line-height: 1.35; overflow-wrap: anywhere }

.main-menu { min-width: 15rem; padding: 0; border: 3px solid var(--ink); background: var(--paper) }

.main-menu [role^="menuitem"] {
  min-height: 2.9rem;
  padding-inline: 1rem;
  border-bottom: var(--hairline);
  font: 700 1.1rem var(--font-heading);
  letter-spacing: 0.02em;
  outline: none;
  text-transform: uppercase;
}

.main-menu [role^="menuitem"]:last-child { border-bottom: 0 }
.main-menu [role^="menuitem"]:focus { background: var(--yellow) }

/* A small phone has just room for ten items of a thumb's height, if the frame is drawn outside. */
@media (height < 39rem) {
  .main-menu { border: 0; outline: 3px solid var(--ink) }
  .main-menu [role="menu"] { padding: 0 }
  .main-menu [role^="menuitem"] { min-height: 2.75rem }
}

/* A wide screen has room for the manual on one side of the tally, and then the record on the other. */
.facing-page {
  position: sticky;
  top: 1.5rem;
  display: none;
  flex: 0 1 22rem;
  align-self: start;
  max-height: calc(100dvh - 3rem);
  overflow-y: auto;
  border: var(--line);
  background: var(--paper);
}

.facing-page > h2 {
  padding: 0.45rem 1rem;
  background: var(--ink);
  color: var(--paper);
  font-size: 1.1rem;
}

.facing-page > div { padding: 1rem }

@media (width >= 58rem) {
  .facing-page.before { display: block; order: -1 }
}

@media (width >= 78rem) {
  .facing-page.after { display: block; flex-basis: 17rem }
}
