dialog.panel {
  display: flex;
  flex-direction: column;
  gap: 0;
  width: min(100%, 34rem);
  max-height: 94dvh;
  margin-inline: auto;
  padding: 0;
  border: 0;
  background: var(--paper);
  box-shadow: 0 0 0 3px var(--ink);
  color: var(--ink);
}

.panel::backdrop { background: rgb(22 20 15 / 45%); backdrop-filter: none }
.panel > * { margin: 0 }

h2 {
  padding: 0.6rem var(--edge);
  border-bottom: var(--line);
  outline: none;
  background: var(--yellow);
  overflow-wrap: anywhere;
}

.panel-body {
  display: grid;
  grid-template-columns: minmax(0, 1fr);
  gap: 1rem;
  padding: 0.8rem var(--edge) 1rem;
  overflow-y: auto;
  overscroll-behavior: contain;
}

footer {
  padding: 0.5rem var(--edge) 0.7rem;
  border-top: var(--line);
  background: var(--shade);
}
