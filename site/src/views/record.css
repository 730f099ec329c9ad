ol { margin: 0; padding: 0; list-style: none }

li {
  margin: 0;
  padding-block: 0.35rem;
  border-bottom: 1px solid var(--faint);
  overflow-wrap: anywhere;
}

b { margin-inline-end: 0.4rem; font: 700 1.1rem var(--font-heading) }
em { color: var(--red); font-style: normal; font-weight: 700; white-space: nowrap }
