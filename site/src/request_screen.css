.effect { display: grid; grid-template-columns: minmax(0, 1fr) auto; align-items: start; gap: .5rem 1rem }
.effect.mine { border-color: var(--primary); box-shadow: inset 3px 0 var(--primary) }
.earlier { grid-column: 1 / -1; font-size: .85rem }

.conversation { display: grid; gap: 1rem; margin: 0; padding: 0; list-style: none }
.conversation li { display: grid; grid-template-columns: auto minmax(0, 1fr); gap: .75rem; margin: 0 }
.conversation :global(time) { font-size: .8rem }
.conversation blockquote { margin: .4rem 0 0; padding: .6rem .8rem; border: 0; border-radius: var(--radius); background: var(--secondary); color: inherit }
