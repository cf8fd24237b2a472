.month { display: grid; grid-template-columns: repeat(7, minmax(0, 1fr)); gap: 4px }
.weekday { padding: 0 .5rem; font-size: .8rem; color: var(--muted-foreground) }

.day {
  display: grid; place-content: start; justify-items: start; gap: .1rem;
  min-height: 5.25rem; padding: .5rem; overflow: hidden; text-align: start;
  border: 1px solid var(--border); border-radius: var(--radius); background: var(--card);
}
.day:disabled { opacity: 1; cursor: default }
.day:enabled:hover { border-color: var(--ring) }
.day small { line-height: 1.2 }
.date { font-size: .8rem; color: var(--muted-foreground) }
.closed { background: var(--muted); color: var(--muted-foreground) }
.closed strong { font-weight: 400 }
.special { background: var(--warning-soft); color: var(--warning) }
.day.past { background: none; border-style: dashed }
.day[aria-current] { border-color: var(--primary); box-shadow: inset 0 0 0 1px var(--primary) }

@media (width < 40rem) {
  .day { min-height: 3.5rem; padding: .25rem 0 .25rem .25rem; font-size: .7rem }
  .day small { display: none }
}
