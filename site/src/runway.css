.dates { display: flex; flex-wrap: wrap; gap: .75rem 2.5rem; margin: 0 }
dt, small { color: var(--muted-foreground) }
dd { display: flex; gap: .5rem; align-items: center; margin: 0 }
b { font-size: 1.35rem; font-weight: 600 }

.runway { margin: 0 }
ol { display: flex; gap: 2px; margin: 0; padding: 0; list-style: none }
li { display: grid; flex: 1; gap: 2px; align-content: start; justify-items: center; min-width: 0; margin: 0 }
li span { width: 100%; padding-block: .5rem; border-radius: 4px; font-size: .8rem; text-align: center }
figcaption { display: flex; flex-wrap: wrap; gap: .25rem 1rem; margin-block-start: .5rem; font-size: inherit }
i { display: inline-block; width: .7rem; height: .7rem; margin-inline-end: .35rem; border-radius: 2px }

/* As on the lists, green is in time and red is trouble. The fills differ too, for those who can't tell the two apart. */
.stage-useful { background: var(--success-soft); color: var(--success); outline: 1px solid var(--success-mark); outline-offset: -1px }
.stage-late { background: var(--destructive-soft); color: var(--destructive); outline: 1px dashed var(--destructive); outline-offset: -1px }
.stage-unheated { background: var(--destructive-fill); color: var(--destructive-foreground) }
