.marks { display: flex; flex-wrap: wrap; gap: 2px 4px; min-height: 29px }

svg { width: 36px; height: 29px; overflow: visible }

/* The gates shrink to fit, since a second line would push the controls from under her thumb. */
.one-line { flex-wrap: nowrap; gap: 0 }
.one-line svg { flex: 0 1 40px; min-width: 0 }

line { stroke: var(--ink); stroke-width: 3.4; stroke-linecap: round }

.spent, .struck { stroke: var(--faint); stroke-width: 2 }
.short { stroke: var(--red) }
.overrun { stroke: var(--red); stroke-width: 2; stroke-linecap: butt; stroke-dasharray: 3.3 1 }
.strike { stroke-width: 2 }

@media (prefers-reduced-motion: no-preference) {
  .unspent, .short { animation: draw 160ms ease-out }
}

@keyframes draw {
  from { stroke-dasharray: 0 13 }
  to { stroke-dasharray: 12 13 }
}
