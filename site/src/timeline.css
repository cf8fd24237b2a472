/* A label has the room up to the next one. It wraps in that, and is left out if there's too little. */
.ruler { display: grid; min-height: 1.25rem }
.ruler div { grid-area: 1 / 1; container-type: inline-size }
.ruler span { display: block; padding-left: .3rem; border-left: 1px solid var(--input); white-space: normal }
@container (width < 3rem) { .ruler span { display: none } }

.track { position: relative; height: 2.6rem }
.track span { position: absolute; top: 50%; translate: 0 -50% }
.closed { height: 100%; background: color-mix(in srgb, var(--foreground) 5%, transparent) }
.work, .overdue { height: .85rem; border-radius: 3px }
.work { background: var(--chart-1) }
.overdue { background: var(--destructive-fill) }
.gap { border-top: 2px dotted var(--destructive) }
.due { width: 2px; height: 1.6rem; margin-left: -1px; background: var(--foreground) }
