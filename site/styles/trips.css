/* The rows of countries, and the bars in them. */
.rows { position: relative }

.country-row {
  --bar-height: calc(var(--row-height) - 1px);
  border-bottom: 1px solid color-mix(in srgb, var(--rule) 55%, transparent);

  & :is(.lane-label, .hint) { height: var(--bar-height) }
  & .track { padding-top: var(--bar-height); cursor: cell; touch-action: pan-y }
  & .track:hover { background: color-mix(in srgb, var(--hue) 5%, transparent) }
  & .name { overflow: hidden; text-overflow: ellipsis; white-space: nowrap }
}

.code {
  flex: none;
  width: 1.75rem;
  border-radius: 0.25rem;
  background: color-mix(in srgb, var(--hue) 14%, transparent);
  color: var(--hue);
  font-size: 0.68rem;
  font-weight: 700;
  line-height: 1.2rem;
  text-align: center;
}

.hint {
  position: absolute;
  inset: 0;
  display: flex;
  align-items: center;
  justify-content: center;
  color: var(--muted-foreground);
  font-size: 0.78rem;
  pointer-events: none;
}

.add-country input {
  min-width: 10rem;
  min-height: var(--row-height);
  padding: 0 0.9rem;
  border-color: transparent;
  background: none;
  box-shadow: none;
  font-size: 0.85rem;
}

.permit {
  position: relative;
  height: calc(var(--row-height) / 2);
  color: var(--hue);
  pointer-events: none;

  & .span { top: 0.1rem; bottom: 0.35rem; min-width: 2px; border: 2px solid; border-top: 0 }
  & .caption b { font-size: 0.68rem; line-height: 1.2 }
}

/* A trip has no z-index of its own, so that every bar in a row lies over every handle. */
.trip {
  --handle-width: 11px;
  top: 0.25rem;
  height: calc(var(--bar-height) - 0.5rem);
  min-width: 5px;
  touch-action: none;
}

/* Without this, a press on a bar's rounded corner would go through to what's under it. */
.trip::before { position: absolute; z-index: 2; inset: 0; content: "" }

/* The handles lie outside the bar, so that even a day trip has a middle to take hold of. They're
   taller than a bar, so that some of each is left even if bars cover the whole trip. */
.handle {
  position: absolute;
  inset-block: -0.25rem;
  width: var(--handle-width);
  cursor: ew-resize;

  &.arrival { right: 100% }
  &.departure { left: 100% }

  &::after {
    position: absolute;
    inset: 28% 5px 28% 3px;
    border-radius: 2px;
    content: "";
  }

  &.departure::after { inset-inline: 5px 3px }
}

.trip:hover .handle::after, .trip.selected .handle::after { background: var(--foreground) }
.trip.selected .handle { z-index: 1 }

.inner-handles {
  position: absolute;
  z-index: 2;
  inset-block: 0;
  pointer-events: none;

  & > * {
    position: absolute;
    inset-block: 0;
    width: clamp(0px, var(--handle-width) - var(--room), 100% / 3);
    background: linear-gradient(var(--foreground) 0 0) center / 2px 50% no-repeat;
    cursor: ew-resize;
    pointer-events: auto;
  }

  & .arrival { left: 0 }
  & .departure { right: 0 }
}

.dragging .country-row .track { cursor: grabbing }

/* The ring shows where one bar ends and another begins. */
.bar {
  --ring: 0 0 0 1px var(--sheet);
  position: absolute;
  z-index: 2;
  inset: 0;
  container-type: inline-size;
  cursor: grab;
  display: grid;
  place-items: center;
  width: 100%;
  min-height: 0;
  padding: 0;
  overflow: clip;
  border: 0;
  border-radius: 0.3rem;
  background: var(--hue);
  box-shadow: var(--ring);
  color: var(--sheet);
  font-size: 0.72rem;
  font-weight: 600;
  line-height: 1;

  & .length { position: relative }
  &:focus-visible { outline: 2px solid var(--primary-text); outline-offset: 2px }
}

@container (width < 17px) {
  .bar .length { opacity: 0 }
}

.tentative .bar {
  background: repeating-linear-gradient(
    135deg,
    color-mix(in srgb, var(--hue) 28%, var(--sheet)) 0 3px,
    color-mix(in srgb, var(--hue) 10%, var(--sheet)) 3px 6px
  );
  box-shadow: inset 0 0 0 1.5px var(--hue), var(--ring);
  color: var(--foreground);
}

.over-days { position: absolute; top: 0; bottom: 0; background: var(--over) }

.trip.over {
  border-radius: 0.3rem;
  box-shadow: 0 0 0 1.5px var(--sheet), 0 0 0 3px var(--over);
}

.trip.selected .bar { --ring: 0 0 0 1.5px var(--sheet), 0 0 0 3px var(--foreground) }

@media (width < 700px) {
  .country-row .name { display: none }
}
