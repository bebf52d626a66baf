.weather-form { max-width: none; gap: .5rem }
.weather-form button { margin-block-start: 1.6rem }

.calendar { display: grid; grid-template-columns: repeat(7, minmax(0, 1fr)); gap: .5rem; padding: 0; list-style: none }

li {
  position: relative;
  isolation: isolate;
  display: grid;
  align-content: space-between;
  min-height: 5.5rem;
  margin: 0;
  padding: .6rem;
  overflow: hidden;
  border: 1px solid var(--border);
  border-radius: var(--radius);
}

li[aria-current] { outline: 2px solid var(--primary) }
.past { border-style: dashed; color: var(--muted-foreground) }
.cold { background: color-mix(in srgb, var(--cold) 10%, transparent) }
.frost { position: absolute; inset: auto 0 0; z-index: -1; background: color-mix(in srgb, var(--cold) 25%, transparent) }
strong { display: flex; gap: .25rem; align-items: center; font-size: 1.15em }

@media (width < 40rem) {
  .calendar { gap: .2rem; font-size: .75rem }
  li { min-height: 4.5rem; padding: .25rem .15rem; text-align: center }
  small { font-size: .7rem }
  small span { display: block }
}
