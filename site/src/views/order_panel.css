.order :global(li) { border: var(--line) }

.entry {
  display: flex;
  align-items: center;
  gap: 0.6rem;
  font: 700 1.2rem/1.1 var(--font-heading);
  overflow-wrap: anywhere;
}
