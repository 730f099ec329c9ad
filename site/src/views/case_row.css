.case { padding: 0 var(--edge) 0.55rem; border-bottom: var(--hairline) }
.in-court { background: var(--pale-yellow) }
.dealt-with { color: var(--soft-ink) }

.heading {
  display: flex;
  align-items: center;
  gap: 0.6rem;
  width: 100%;
  min-height: 3.2rem;
  padding: 0.4rem 0 0.3rem;
  text-align: start;
}

.heading > :global(svg) { flex: none; margin-inline: -0.45rem -0.3rem; stroke-width: 3 }

.title { flex: 1; min-width: 0; overflow-wrap: anywhere }
.title b { display: block; font: 700 1.2rem/1.1 var(--font-heading) }
.title small { display: block; color: var(--soft-ink); font-size: 0.8rem; line-height: 1.25 }

.standing {
  font: var(--label);
  letter-spacing: 0.04em;
  text-transform: uppercase;
  white-space: nowrap;
}

.standing b { font-size: 1.6rem; font-weight: 700; letter-spacing: 0 }

.workings { display: flex; align-items: start; gap: 0.5rem }
.count { flex: 1; min-width: 0 }
.notes { margin: 0.2rem 0 0; font-size: 0.8rem; line-height: 1.25 }
.notice { color: var(--blue); font-weight: 700; white-space: nowrap }

em { color: var(--red); font-style: normal; font-weight: 700 }
