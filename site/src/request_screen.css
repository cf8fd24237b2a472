.effect { display: grid; grid-template-columns: minmax(0, 1fr) auto; align-items: start; gap: .6rem 1rem; padding-block: 1rem }
.effect.mine { border-color: var(--primary) }
.effect > p, .effect > blockquote { grid-column: 1 / -1 }
.earlier { font-size: .85rem }
.answer-form { --gap: .75rem; border-color: var(--primary) }
blockquote { margin: 0; padding: .6rem .8rem; border: 0; border-radius: var(--radius); background: var(--secondary); color: inherit }

.conversation { display: grid; gap: .9rem; margin: 0; padding: 0; list-style: none }
.conversation li { display: grid; grid-template-columns: auto minmax(0, 1fr); gap: .75rem; margin: 0 }
.conversation li > div { display: grid }
.conversation :global(time) { font-size: .8rem }
.conversation blockquote { margin-top: .3rem }
