.clock { flex: 1; margin: 0; font: var(--label); text-transform: uppercase; white-space: nowrap }
.clock b { display: block; font-size: 1.8rem; font-weight: 700; line-height: 1 }
