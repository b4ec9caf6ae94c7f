/* The strips of allowance. */
.strips-heading {
  position: relative;
  display: flex;
  flex-wrap: wrap;
  align-items: center;
  gap: 0.25rem 0.6rem;
  padding: 0.35rem 0.75rem 0.35rem 0.9rem;
  border-top: 1px solid var(--rule);
  background: var(--sheet);

  & .end { margin-left: auto }
  & h2 { margin: 0; font-family: var(--font-heading); font-size: 1.05rem }
  & input { width: auto; min-height: 0; padding-block: 0.2rem; font-size: 0.85rem }
}

.no-limits {
  position: relative;
  margin: 0;
  padding: 1rem 1rem 2rem;
  border-radius: 0 0 0.75rem 0.75rem;
  background: var(--sheet);
  color: var(--muted-foreground);
  text-align: center;
}

.strip {
  border-top: 1px solid var(--rule);

  & .lane-label {
    flex-direction: column;
    align-items: stretch;
    justify-content: center;
    gap: 0.2rem;
    padding-block: 0.4rem;
    box-shadow: inset 3px 0 var(--hue);
  }

  & .track { min-height: 5.5rem; cursor: crosshair }

  /* The picture runs from the full allowance down to zero, and an overdraft hangs below it. */
  & .track svg {
    position: absolute;
    top: 10%;
    width: 100%;
    height: 64%;
    overflow: visible;
    box-shadow: 0 1px color-mix(in srgb, var(--hue) 45%, transparent);
  }

  & .left { fill: var(--hue); opacity: 0.17 }
  & .overdrawn { fill: var(--over) }
  & .level, & .former-level { fill: none; stroke: var(--hue); vector-effect: non-scaling-stroke }
  & .former-level { stroke-dasharray: 3 3; opacity: 0.6 }
  & .level { stroke-width: 1.5; stroke-linejoin: round }
}

.limit {
  display: grid;
  grid-template-columns: minmax(0, 1fr);
  gap: 0;
  line-height: 1.25;
  text-align: start;

  & > span { display: flex; align-items: center; gap: 0.35rem }
  & svg { flex: none; width: 0.75rem; height: 0.75rem; color: var(--muted-foreground) }
  &:hover b { text-decoration: underline }
  & b { overflow: hidden; font-weight: 600; text-overflow: ellipsis; white-space: nowrap }
  & small { color: var(--muted-foreground); font-size: 0.72rem }
}

.reading {
  margin: 0;
  white-space: nowrap;

  & strong { color: var(--hue); font-size: 1.1rem }
  &.overspent strong { color: var(--over) }
  & small { color: var(--muted-foreground) }
}

.strip .days-used { align-self: start; min-height: 1.5rem; font-size: 0.78rem; white-space: nowrap }

.over-band { min-width: 2px; background: color-mix(in srgb, var(--over) 28%, transparent) }

/* The days after Leave by. The level goes on beneath, since they still use allowance. */
.expired {
  display: flex;
  align-items: end;
  padding-bottom: 0.2rem;
  background: repeating-linear-gradient(135deg, color-mix(in srgb, var(--over) 16%, transparent) 0 1px, transparent 1px 7px);
  color: var(--over);
  font-size: 0.68rem;
  white-space: nowrap;

  &.marked { border-left: 2px solid }
  & span { overflow: hidden; padding-left: 0.3rem; text-overflow: ellipsis }
}

/* The days that the figure in the label looks back over. */
.period {
  border-right: 1.5px dashed var(--hue);
  background: linear-gradient(var(--hue), var(--hue)) bottom / 100% 3px no-repeat;
  opacity: 0.55;
}

/* A figure that was cut off at the edge would read as another number. */
.low {
  position: absolute;
  left: clamp(1rem, var(--at), 100% - 1rem);
  translate: -50% 0.1rem;
  color: var(--hue);
  font-size: 0.72rem;
  font-weight: 700;
  line-height: 1.05rem;

  &.overspent { margin-top: 0.15rem; padding-inline: 0.3rem; border-radius: 1rem; background: var(--over); color: var(--sheet) }
}

@media (width < 700px) {
  .strip .lane-label {
    grid-column: 1 / -1;
    display: grid;
    grid-template-columns: minmax(0, 1fr) auto;
    align-items: center;
    gap: 0 0.2rem;
    padding-inline: 0.9rem;
    background: var(--sheet);
  }

  .strip .limit { grid-row: span 2 }
  .strip .days-used { justify-self: end }

  .strip .track { grid-column: 2; min-height: 4.75rem }
}
