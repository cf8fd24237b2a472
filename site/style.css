@import "stet/look";

/* A blueprint's blue. The build works out the page's other colors from it. */
@palette { color: #1d5fa8; gray: cool }

/* A name may be long and have no spaces, as a drawing's does. */
body { overflow-wrap: anywhere }
.list small { white-space: normal }

.stats { padding-bottom: .75rem }
.brand { white-space: nowrap }
.shell nav .badge { border-radius: 1rem; background: var(--destructive-fill); color: var(--destructive-foreground) }
.stats dt + dd { font-size: 1.4rem }
.me { display: flex; align-items: center; gap: .5rem; color: inherit; text-decoration: none }
.me .name { max-width: 11rem; line-height: 1.2; white-space: normal }
@media (width < 64rem) { .me .name { display: none } }
@media (width >= 64rem) { .shell > header { height: auto; min-height: 3.25rem } }
@media (48rem < width < 54rem) { .shell > header nav svg { display: none } }
.row-buttons { display: flex; justify-content: end; gap: .25rem }
.with-aside { display: grid; gap: 2rem; align-items: start }
@media (width >= 60rem) { .with-aside:has(> aside) { grid-template-columns: minmax(0, 1fr) 22rem } }
.workdays { display: grid; grid-template-columns: repeat(4, 1fr) }
.pair { display: grid; grid-template-columns: 1fr 1fr; gap: 1rem; align-items: start }
.two-lines { display: grid; justify-items: start }
.two-lines .status { font-size: .8rem }
.written { white-space: pre-wrap }
.date-change { display: grid; grid-template-columns: 6.5rem 2rem minmax(0, 1fr); gap: .25rem 0 }
.date-change > :first-child { grid-column: 1 / -1 }
a.badge { text-decoration: none }
.form-dialog { width: 30rem }
.form-dialog > h2 { margin-bottom: 1rem }

/* The queue */
.asking { display: flex; flex-wrap: wrap; align-items: center; justify-content: space-between; gap: .5rem 1rem }
.queue td:has(.track) { padding-block: 0 }
.queue tr:has(.mine) { --row-background: var(--selected) }
.queue .row-buttons { flex-wrap: wrap; padding-block: .25rem }
.job { display: flex; align-items: center; gap: .75rem }
.job > div { display: grid; justify-items: start }
.job small { color: var(--muted-foreground); font-weight: 400 }
.job .blocked { display: block; margin-top: .2rem; white-space: normal }
.job .blocked span { display: inline-block }
.job-title { font-weight: 600; color: inherit; text-decoration: none }
.job-title:hover { text-decoration: underline }
.place { flex: none; display: grid; place-items: center; width: 1.9rem; height: 1.9rem; border: 1px solid var(--border); border-radius: 50%; font-size: .8rem; font-variant-numeric: tabular-nums }
.place.started { border-color: var(--primary); background: var(--primary); color: var(--primary-foreground) }
.legend { display: flex; gap: 1rem; font-size: .8rem; color: var(--muted-foreground) }
@media (width < 48rem) {
  .legend { display: none }
  .queue tbody tr { padding-inline: .6rem }
}
.legend span { display: flex; align-items: center; gap: .4rem }
.legend span::before { content: ""; width: 1rem; height: .6rem; border-radius: 2px; background: var(--chart-1) }
.legend .overdue::before { background: var(--destructive-fill) }
.legend .due::before { width: 2px; height: 1rem; background: var(--foreground) }

/* Signing in */
.welcome { display: flex; flex-wrap: wrap; place-content: center; align-items: center; gap: 2rem 5rem; min-height: 90dvh; padding: 1.5rem }
.welcome .sign-in { margin: 0 }
.pitch { display: grid; gap: .75rem; max-width: 24rem }
.pitch svg { width: 3.5rem; height: 3.5rem; color: var(--primary-text) }
.pitch > * { margin: 0 }
.pitch h1 { font-size: 2.25rem }
.pitch p { font-size: 1.1rem; color: var(--muted-foreground) }

.sign-in { width: 100%; max-width: 24rem; margin-inline: auto }
.signed-out { visibility: hidden }
.sign-in-again { width: 26rem; border: 0; background: none; box-shadow: none }
.sign-in-again[open] { display: grid; gap: 1rem }
.sign-in-again > .row { order: -1 }
.sign-in-again::backdrop { background: var(--background) }
fieldset[name=code] { display: contents }
