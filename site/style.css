@import "stet/look";

@palette { color: #ffd21f; gray: warm; buttons: ink }

/* A workshop manual is printed in black, with safety yellow for controls and red for warnings. */
:root {
  --ink: #16140f;
  --paper: #fbf8ef;
  --shade: #ece7d8;
  --faint: #a9a392;
  --soft-ink: #5c574a;
  --yellow: #ffd21f;
  --pale-yellow: #fff2b8;
  --red: #c2260f;
  --line: 2px solid var(--ink);
  --hairline: 1px solid var(--ink);
  --hatch: repeating-linear-gradient(135deg, var(--faint) 0 1px, transparent 1px 6px);
  --edge: 0.75rem;
  --radius: 0px;
  --font-sans: "Helvetica Neue", Helvetica, Arial, sans-serif;
  --font-heading: "Avenir Next Condensed", "Roboto Condensed", "Arial Narrow",
    "Liberation Sans Narrow", sans-serif-condensed, sans-serif;
  --label: 700 0.8rem/1.15 var(--font-heading);
}

body { background: var(--shade); color: var(--ink); font-variant-numeric: tabular-nums }

h1, h2 { margin: 0; font: 700 1.3rem/1.2 var(--font-heading); letter-spacing: 0.02em; text-transform: uppercase }

.spread { display: flex; justify-content: center }

.tally-sheet {
  display: flex;
  flex-direction: column;
  width: min(100%, 34rem);
  min-height: 100dvh;
  background: var(--paper);
  box-shadow: 0 0 0 2px var(--ink);
}

.masthead {
  display: flex;
  align-items: center;
  justify-content: space-between;
  gap: 0.5rem;
  padding: 0.45rem var(--edge);
  background: var(--yellow);
}

.masthead h1 { font-size: clamp(1rem, 5.2vw, 1.4rem) }

.pinned { position: sticky; top: 0; z-index: 2; background: var(--paper) }

.section-title { padding-bottom: 0.2rem; border-bottom: var(--line); font-size: 1.05rem }

.case-number {
  display: inline-grid;
  flex: none;
  place-items: center;
  width: 2.1rem;
  height: 2.1rem;
  border: var(--line);
  border-radius: 50%;
  font: 700 1.2rem/1 var(--font-heading);
}

.in-court .case-number { background: var(--ink); color: var(--yellow) }
