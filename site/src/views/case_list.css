.case-list { flex: 1; padding-bottom: 1.5rem; outline: none }

/* This keeps a control that gets the focus clear of the score and the dock. */
.case-list :global(button) { scroll-margin-block: 12.3rem 12rem }

ol { margin: 0; padding: 0; list-style: none }

.not-reached { background: var(--shade) }

.gap {
  padding: 0.35rem;
  border-bottom: var(--hairline);
  background: var(--hatch);
  text-align: center;
}

.gap .idle { color: var(--red) }

.gap span {
  padding: 0.15rem 0.6rem;
  background: var(--paper);
  font: var(--label);
  letter-spacing: 0.06em;
  text-transform: uppercase;
}

.heavy-rule {
  display: flex;
  align-items: baseline;
  justify-content: space-between;
  padding: 0.45rem var(--edge) 1rem;
  background:
    repeating-linear-gradient(135deg, var(--yellow) 0 9px, var(--ink) 9px 18px) bottom / 100% 0.6rem no-repeat,
    var(--ink);
  border-bottom: var(--line);
  color: var(--paper);
  font: var(--label);
  letter-spacing: 0.05em;
  text-transform: uppercase;
}

.heavy-rule h2 { color: inherit; font-size: 1.15rem }

.section-title { margin-top: 1.4rem; padding-inline: var(--edge) }
