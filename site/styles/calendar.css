/* The calendar's frame. Every lane has a label and a track, and the tracks all line up. */
.calendar {
  --label-width: 12.5rem;
  --row-height: 1.9rem;
  font-variant-numeric: tabular-nums;
}

.toolbar {
  display: flex;
  flex-wrap: wrap;
  align-items: center;
  gap: 0.25rem;
  padding: 0.5rem 0.75rem;
  border-bottom: 1px solid var(--rule);

  & select { width: auto }
  & .end { margin-left: auto }
}

.legend {
  display: flex;
  gap: 1rem;
  margin: 0 0 0 1.25rem;
  padding: 0;
  color: var(--muted-foreground);
  font-size: 0.78rem;

  & li { display: flex; align-items: center; gap: 0.35rem; margin: 0 }
  & li::before { width: 1.2rem; height: 0.7rem; border-radius: 3px; background: currentColor; content: "" }
  & .key-over::before { background: var(--over) }

  & .key-tentative::before {
    background: repeating-linear-gradient(135deg, currentColor 0 1px, transparent 1px 4px);
    box-shadow: inset 0 0 0 1px;
  }
}

.lanes { position: relative; user-select: none }
.lane { position: relative; display: grid; grid-template-columns: var(--label-width) minmax(0, 1fr) }
.track { position: relative; overflow: clip }
.span { position: absolute; top: 0; bottom: 0 }

.lane-label {
  display: flex;
  align-items: center;
  gap: 0.5rem;
  min-width: 0;
  padding-inline: 0.9rem 0.5rem;
  font-size: 0.85rem;
}

.gridlines {
  position: absolute;
  inset: 0 0 0 var(--label-width);
  overflow: clip;
  pointer-events: none;

  & .month-line { border-left: 1px solid var(--rule) }
  & .past { height: 100%; background: color-mix(in srgb, var(--paper) 60%, transparent) }
  & .today-line { position: absolute; top: 2.4rem; bottom: 0; border-left: 1.5px solid var(--foreground) }
}

.ruler { border-bottom: 1px solid var(--rule) }

/* The month, the year and today's flag each have a line, so that none can cover another. */
.months {
  height: 3.5rem;
  cursor: grab;
  touch-action: pan-y;

  & .month { padding: 0.25rem 0 0 0.3rem; container-type: inline-size; font-size: 0.8rem }
  & .month b { font-weight: 600 }
  & .month small { display: block; color: var(--muted-foreground); line-height: 1 }
}

.years { font-family: var(--font-heading); font-size: 1.05rem; font-weight: 600 }

/* A name that's wider than its month would run into the next. */
@container (width < 1.9em) {
  .month b { visibility: hidden }
}

.monday, .today-flag { position: absolute; bottom: 0.15rem; font-size: 0.68rem; line-height: 1.1rem }
.monday { padding-left: 0.2rem; border-left: 1px solid var(--rule); color: var(--muted-foreground) }

.today-flag {
  padding-inline: 0.45rem;
  translate: -50%;
  border-radius: 1rem;
  background: var(--foreground);
  color: var(--sheet);
}

@media (width < 700px) {
  .calendar { --label-width: 2.9rem; --row-height: 2.25rem }
  .legend { display: none }
  .lane-label { padding-inline: 0.5rem 0 }
  .years { font-size: 0.75rem; line-height: 1.2 }
  .months .month { padding-left: 0.1rem; font-size: 0.68rem }
  .months .month small { font-size: inherit }
}
