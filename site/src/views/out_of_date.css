dialog.out-of-date { border: 3px solid var(--red); outline: none; background: var(--paper) }
p { margin: 0; color: var(--red); font: 700 1.5rem/1.2 var(--font-heading) }
