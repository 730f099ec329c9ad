.drill {
  display: flex;
  align-items: center;
  gap: 0.6rem;
  padding-bottom: 0.45rem;
  border-bottom: var(--hairline);
}

b { font-weight: 700 }

.step {
  display: grid;
  flex: none;
  min-width: 2.3rem;
  font: var(--label);
  text-transform: uppercase;
}

.step b { font-size: 1.2rem; line-height: 1 }

p {
  display: grid;
  margin: 0;
  padding-inline-start: 0.6rem;
  border-inline-start: var(--line);
  font-size: 0.88rem;
  line-height: 1.25;
}
