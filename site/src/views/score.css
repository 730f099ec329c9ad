.score {
  display: grid;
  grid-template-columns: repeat(3, 1fr);
  gap: 2px;
  margin: 0;
  border-block: var(--line);
  background: var(--ink);
}

.score > div { padding: 0.4rem var(--edge) 0.25rem; background: var(--paper) }
.score > .balance { background: var(--ink); color: var(--paper) }
.score > .over { background: var(--red) }

dt {
  color: inherit;
  font: var(--label);
  letter-spacing: 0.03em;
  text-transform: uppercase;
  white-space: nowrap;
}

dd { margin: 0; font: 700 2.9rem/1 var(--font-heading) }

.shortfall {
  margin: 0;
  padding-inline: var(--edge);
  color: var(--red);
  font: 700 1.1rem/1.25 var(--font-heading);
  text-align: center;
}
