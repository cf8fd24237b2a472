.places { display: grid; border: 1px solid var(--border); border-radius: var(--radius); background: var(--card); overflow: hidden }

.choice {
  display: grid; grid-template-columns: 1.25rem minmax(0, 1fr) auto; align-items: center; gap: .75rem;
  padding: .7rem 1rem; font-weight: 400;
}
.choice + .choice { border-top: 1px solid var(--border) }
.choice small { color: var(--muted-foreground) }
label.choice { cursor: pointer }
label.choice:hover { background: var(--muted) }
.fixed { background: var(--muted); color: var(--muted-foreground) }

/* The line along the top of the chosen row is where the job would go in. */
.choice.passed { box-shadow: inset 3px 0 var(--primary) }
label.choice.chosen { background: var(--selected); box-shadow: inset 3px 0 var(--primary), inset 0 3px var(--primary) }

.yours { min-width: 8.5rem }
.verdict { margin-top: .3rem }
.ask form { gap: .9rem }
.ask footer { margin: 0; padding: 0; border: 0 }

@media (width >= 60rem) {
  .ask { position: sticky; top: 4.5rem; max-height: calc(100dvh - 5.5rem); overflow-y: auto }
}

@media (width < 40rem) {
  .choice { grid-template-columns: 1.25rem minmax(0, 1fr); row-gap: .3rem }
  .choice .yours { grid-column: 2; display: flex; flex-wrap: wrap; gap: 0 .75rem }
}
