.place { display: grid; flex: none; min-width: 5.8rem }
.add { flex: none; min-width: 4.6rem }
.control.paused { color: var(--red) }

/* It keeps one width whatever it says, so that the marks beside it don't wrap afresh. */
.on-call { width: 7.4rem }
.control.on-call b { font-size: 1.15rem }
button.on-call { color: var(--blue) }
button.urgent { background: var(--red); color: #fff }

p.control { margin: 0; background: none; box-shadow: none }
p.remark { border-color: transparent; color: var(--soft-ink) }
p.stamp { border: 4px double var(--blue); color: var(--blue); rotate: -3deg }

@media (prefers-reduced-motion: no-preference) {
  .stamp { animation: stamp 140ms ease-in }
}

@keyframes stamp {
  from { opacity: 0; scale: 1.5 }
}
