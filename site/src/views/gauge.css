.gauge {
  position: relative;
  height: 1.45rem;
  margin: 0.5rem var(--edge) 1.3rem;
  border-bottom: var(--hairline);
  font: var(--label);
  text-transform: uppercase;
}

b { font-weight: 700 }

.block {
  position: absolute;
  inset-block: 0;
  display: grid;
  place-content: center;
  container-type: inline-size;
  outline: var(--hairline);
  background: #fff;
}

@container (width < 0.7rem) {
  .block b { visibility: hidden }
}

.on { background: var(--yellow) }
.away { background: var(--blue); color: #fff }
.late { background: var(--red); color: #fff }
.lunch { overflow: hidden; background: var(--hatch) }
.lunch b { padding-inline: 0.2rem; background: var(--paper) }

.hour, .rule b { position: absolute; top: 100%; translate: -50% }

.hour {
  padding-top: 0.3rem;
  background: linear-gradient(var(--ink) 0 0) top / 1px 0.3rem no-repeat;
  color: var(--soft-ink);
}

.rule {
  position: absolute;
  inset-block: -0.3rem;
  width: 5px;
  background: var(--ink);
  translate: -50%;
}

.rule b { left: 50% }

@media (height < 36rem) {
  .gauge { display: none }
}
