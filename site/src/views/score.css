/* The lines take their room from the figures, so the rows never move as one comes or goes. */
.scoreboard { display: flex; flex-direction: column; height: 6.5rem }

.score {
  display: grid;
  flex: 1 0 2.75rem;
  grid-template-columns: minmax(7.3rem, 1fr) 1fr 1fr;
  gap: 2px;
  margin: 0;
  border-block: var(--line);
  background: var(--ink);
}

.score > div {
  display: grid;
  align-content: center;
  container-type: size;
  padding-inline: var(--edge);
  background: var(--paper);
}

.score > .balance { background: var(--ink); color: var(--paper) }
.score > .over { background: var(--red) }

dt {
  color: inherit;
  font: var(--label);
  letter-spacing: 0.03em;
  text-transform: uppercase;
  white-space: nowrap;
}

dd { margin: 0; font: 700 min(2.9rem, 100cqh - 1.25rem)/1 var(--font-heading) }

.shortfall, .reminder {
  margin: 0;
  padding-inline: var(--edge);
  color: var(--red);
  font: 700 1.1rem/1.25rem var(--font-heading);
  text-align: center;
}

/* If it outgrows the room that the figures can give up, it lies over what comes next. */
.reminder { position: relative; z-index: 1; background: var(--pale-yellow) }
.reminder span { white-space: nowrap }
