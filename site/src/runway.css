.dates { display: flex; flex-wrap: wrap; gap: .75rem 2.5rem; margin: 0 }
dt, small { color: var(--muted-foreground) }
dd { display: flex; gap: .5rem; align-items: center; margin: 0 }
b { font-size: 1.35rem; font-weight: 600 }

.runway { margin: 0 }
ol { display: flex; gap: 2px; margin: 0; padding: 0; list-style: none }
li { display: grid; flex: 1; gap: 2px; align-content: start; justify-items: center; min-width: 0; margin: 0 }
li span { width: 100%; padding-block: .5rem; border-radius: 4px; font-size: .8rem; text-align: center }
figcaption { display: flex; flex-wrap: wrap; gap: .25rem 1rem; margin-block-start: .5rem; font-size: inherit }
i { display: inline-block; width: .7rem; height: .7rem; margin-inline-end: .35rem; border-radius: 2px }

.stage-useful { background: #c2500a; color: white }
.stage-late { background: color-mix(in srgb, var(--fuel) 28%, transparent) }
.stage-unheated { background: color-mix(in srgb, var(--cold) 12%, transparent); outline: 1px dashed var(--cold); outline-offset: -1px }
