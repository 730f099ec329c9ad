.notice { padding: 1.2rem var(--edge) 1.5rem; border-bottom: var(--line) }

.kept-hours {
  display: flex;
  align-items: center;
  justify-content: space-between;
  gap: 0.5rem;
  padding: 0.2rem var(--edge) 0.35rem;
  border-bottom: var(--line);
  background: var(--pale-yellow);
}

.kept-hours p { display: grid; margin: 0; font: var(--label) }
.kept-hours span { display: flex; align-items: baseline; justify-content: space-between; gap: 0.4rem }
.kept-hours span b { font-size: 1.1rem; font-weight: 700 }
.kept-hours .control { min-width: 4.6rem; min-height: 2.75rem }
