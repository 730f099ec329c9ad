.manual { display: grid; gap: 1.1rem; font-size: 0.9rem; line-height: 1.35 }

p, figure { margin: 0 }
b { font-weight: 700 }

.purpose { font: 700 1.25rem/1.2 var(--font-heading) }

figure { border: var(--line); background: #fff }
figure svg { display: block; width: 100%; max-height: 8rem; padding: 0.5rem }

figcaption {
  margin: 0;
  padding: 0.3rem 0.5rem;
  border-top: var(--hairline);
  color: inherit;
  font: var(--label);
}

figcaption, text { text-transform: uppercase }

path { fill: none; stroke: var(--ink) }
.gate { stroke-width: 8; stroke-linecap: round }
text { font: 700 14px var(--font-heading) }

ol, ul { display: grid; gap: 0.5rem; margin: 0.6rem 0 0; padding: 0 }
ol { padding-inline-start: 1.4rem }
li { margin: 0 }
li::marker { color: var(--ink); font: 700 1.1rem var(--font-heading) }

ul { grid-template-columns: 3fr 2fr; gap: 0.3rem 0.5rem }
ul li { display: flex; align-items: center; line-height: 1.1 }

.caution {
  margin-top: 0.8rem;
  padding: 0.5rem 0.6rem;
  border: var(--line);
  background: var(--pale-yellow);
}

.caution b { text-transform: uppercase }
