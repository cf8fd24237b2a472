@import "stet/look";

/* A blueprint's blue. The build works out the page's other colors from it. */
@palette { color: #1d5fa8; gray: cool }

.brand svg { color: var(--primary-text) }
.me { display: flex; align-items: center; gap: .5rem; color: inherit; text-decoration: none }
.row-buttons { display: flex; justify-content: end; gap: .25rem }
.with-aside { display: grid; gap: 2rem; align-items: start }
@media (width >= 60rem) { .with-aside:has(> aside) { grid-template-columns: minmax(0, 1fr) 22rem } }
.workdays { display: grid; grid-template-columns: repeat(4, 1fr) }
.form-dialog { width: 30rem }
.form-dialog > h2 { margin-bottom: 1rem }

/* Signing in */
.welcome { display: flex; flex-wrap: wrap; place-content: center; align-items: center; gap: 2rem 5rem; min-height: 90dvh; padding: 1.5rem }
.welcome .sign-in { margin: 0 }
.pitch { display: grid; gap: .75rem; max-width: 24rem }
.pitch svg { width: 3.5rem; height: 3.5rem; color: var(--primary-text) }
.pitch h1 { font-size: 2.25rem }
.pitch p { font-size: 1.1rem; color: var(--muted-foreground) }

.sign-in { width: 100%; max-width: 24rem; margin-inline: auto }
.signed-out { visibility: hidden }
.sign-in-again { width: 26rem; border: 0; background: none; box-shadow: none }
.sign-in-again[open] { display: grid; gap: 1rem }
.sign-in-again > .row { order: -1 }
.sign-in-again::backdrop { background: var(--background) }
fieldset[name=code] { display: contents }
