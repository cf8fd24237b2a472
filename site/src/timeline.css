.ruler, .track { position: relative }
.ruler { height: 1.25rem }
.ruler span { position: absolute; padding-left: .3rem; border-left: 1px solid var(--input); white-space: nowrap }

.track { height: 2.6rem }
.track span { position: absolute; top: 50%; translate: 0 -50% }
.closed { height: 100%; background: color-mix(in srgb, var(--foreground) 5%, transparent) }
.work, .overdue { height: .85rem; border-radius: 3px }
.work { background: var(--chart-1) }
.overdue { background: var(--destructive-fill) }
.gap { border-top: 2px dotted var(--destructive) }
.due { width: 2px; height: 1.6rem; margin-left: -1px; background: var(--foreground) }
