@import "stet/look";

/* The build works out the page's colors from this one. `stet doc PAGE-PARTS.look` has the other settings, and the classes. */
@palette { color: #1f5f8b; gray: cool }

:root { --cold: #3b9ae1; --fuel: #e2620f }

/* Signing in */
.sign-in { width: 100%; max-width: 24rem; margin-inline: auto }
.signed-out { visibility: hidden }
.sign-in-again { width: 26rem; border: 0; background: none; box-shadow: none }
.sign-in-again[open] { display: grid; gap: 1rem }
.sign-in-again > .row { order: -1 }
.sign-in-again::backdrop { background: var(--background) }
fieldset[name=code] { display: contents }

/* The frame */
.brand svg { color: var(--fuel); fill: #fbbf24 }
.entrance { padding-block-start: 12vh }
.entrance .brand { display: flex; gap: .5rem; align-items: center; justify-content: center; font-size: 1.25rem; font-weight: 600 }
.alert { max-width: none }
.me { display: flex; flex: 1; gap: .5rem; align-items: center; min-width: 0; color: inherit; text-decoration: none }

/* Forms */
.short-form { max-width: 28rem }
.search-form { display: block; max-width: none }
.hint { display: block; margin-block-start: .25rem; color: var(--muted-foreground) }
.fields { display: grid; grid-template-columns: repeat(auto-fit, minmax(9rem, 1fr)); gap: 1rem; align-items: start }

/* A case's screen, and intake */
.case-columns { display: grid; grid-template-columns: minmax(0, 3fr) minmax(0, 2fr); gap: 1.25rem; align-items: start }
@media (width < 64rem) { .case-columns { grid-template-columns: minmax(0, 1fr) } }
.facts { display: flex; flex-wrap: wrap; gap: .25rem 1rem; align-items: center }
.phone { color: inherit; font-variant-numeric: tabular-nums; text-decoration: none; white-space: nowrap }
.history form { gap: .5rem }
.history p { margin: 0; overflow-wrap: anywhere; white-space: pre-line }
.history .note p { padding-inline-start: .6rem; border-inline-start: 3px solid var(--primary) }
.gauge { align-items: end; padding: .75rem; border-radius: var(--radius); background: var(--muted) }
.gauge label { width: 7rem }
.gauge .row { --gap: .25rem; margin-block-start: .35rem }
.gauge button { font-size: 1.1rem }
:is(.gauge, .offer) button { border: 1px solid var(--input); background: var(--card) }

/* Tables' cells */
.two-lines { display: grid; gap: 2px; justify-items: start; padding-block: .25rem }
.two-lines > span:not(.badge, .status) { display: flex; flex-wrap: wrap; gap: 0 .5rem; align-items: center }
.two-lines small { color: var(--muted-foreground); font-weight: 400 }
.name { color: inherit; font-weight: 600; text-decoration: none; overflow-wrap: anywhere }
.name:hover { text-decoration: underline }
.ranked { display: flex; gap: .75rem; align-items: center }
.rank { min-width: 1.5rem; color: var(--muted-foreground); font-size: 1.1rem; font-variant-numeric: tabular-nums; text-align: center }

/* Suggested and free slots */
.suggestions { display: grid; gap: .25rem; width: 100% }
.suggestion { display: flex; gap: 1rem; align-items: center; justify-content: space-between }
.suggestion .status { font-size: .8rem }
.ask { max-width: 4.5rem; line-height: 1.2; text-align: end; white-space: normal }
.offer { padding: .75rem 1rem; border-radius: var(--radius); background: var(--muted) }
.offer h3 { margin: 0; color: var(--muted-foreground); font-size: .8rem; font-weight: 500 }
.offer .when, .booked-time { font-size: 1.1rem; font-weight: 600 }
dialog.picker { width: 40rem; gap: 0 }
.picker-day { display: grid; grid-template-columns: 7rem 1fr; gap: .5rem; align-items: center; margin: 0; padding-block: .5rem; border-block-start: 1px solid var(--border) }
.picker-day .row { --gap: .35rem }

/* Trades */
.helper { max-width: 9rem; overflow: hidden; text-overflow: ellipsis; white-space: nowrap }
dialog.trade-dialog { width: 44rem }
.moves { display: grid; grid-template-columns: repeat(auto-fit, minmax(min(17rem, 100%), 1fr)); gap: .75rem }
.move { display: grid; gap: .35rem; align-content: start; justify-items: start; overflow-wrap: anywhere }
.move .who { font-size: 1.1rem }
.move > *, .move dd { margin: 0 }
.move .phone { white-space: normal }
.move dl { display: grid; grid-template-columns: auto 1fr; gap: .25rem .75rem; align-items: baseline }
.move dt { color: var(--muted-foreground); white-space: nowrap }

/* The appointment book */
.week { display: grid; grid-template-columns: repeat(7, minmax(0, 1fr)); gap: .5rem }
.week [role=tab] { display: grid; grid-template-columns: minmax(0, 1fr); gap: .35rem; align-content: start; height: auto; padding: .6rem .5rem; text-align: start; white-space: normal }
.week [aria-selected=true] { background: var(--muted) }
.week small { color: var(--muted-foreground); font-size: .72rem; font-weight: 400 }
.week small span { white-space: nowrap }
.today { color: var(--primary-text); font-weight: 700 }
.load { display: flex; height: 6px; overflow: hidden; border-radius: 3px; background: var(--border) }
.load-booked { background: var(--primary) }
.load-held { background: #f0b429 }
.slot-actions { justify-content: end }

/* Phones and paper */
@media (width < 40rem) {
  .stats { grid-template-columns: repeat(3, minmax(0, 1fr)); gap: .75rem }
  .offer-cell { flex-basis: 100%; grid-column: 1 / -1 }
  .day-number { display: block }
}

@media print { .screen-only { display: none } }
