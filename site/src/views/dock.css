.dock {
  position: sticky;
  bottom: 0;
  z-index: 2;
  display: grid;
  gap: 0.55rem;
  padding: 0.5rem var(--edge) max(0.7rem, env(safe-area-inset-bottom));
  border-top: 3px solid var(--ink);
  background: var(--shade);
}

.dock > * { min-width: 0 }

.clock-controls, .main-controls { display: flex; gap: 0.5rem }
.main-controls > :global(.control) { flex: 1; min-width: 0; min-height: 3.4rem }
.clock-controls :global(.control) { flex: 0 1 4.2rem; min-height: 2.75rem }
.clock-controls :global(.control svg) { width: 1.05rem; height: 1.05rem }
