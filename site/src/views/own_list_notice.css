.notice { padding: 1.2rem var(--edge) 1.5rem; border-bottom: var(--line) }
