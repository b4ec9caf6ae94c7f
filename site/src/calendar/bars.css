/* These layers decide what a press lands on, as bars.stet explains. A trip has no z-index of its
   own, so that every bar in a row lies over every outer handle. */
.trip::before, .bar, .inner-handles { z-index: 2 }
.trip.selected .handle { z-index: 1 }

.trip {
  --handle-width: 11px;
  top: 0.25rem;
  height: calc(var(--bar-height) - 0.5rem);
  min-width: 5px;
  touch-action: none;
}

/* Without this, a press on a bar's rounded corner would go through to what's under it. */
.trip::before { position: absolute; inset: 0; content: "" }

/* The handles lie outside the bar, so that even a day trip has a middle to take hold of. They're
   taller than a bar, so that some of each is left even if bars cover the whole trip. */
.handle {
  position: absolute;
  inset-block: -0.25rem;
  width: var(--handle-width);
  cursor: ew-resize;

  &.arrival { right: 100% }
  &.departure { left: 100% }

  &::after {
    position: absolute;
    inset: 28% 5px 28% 3px;
    border-radius: 2px;
    content: "";
  }

  &.departure::after { inset-inline: 5px 3px }
}

.trip:hover .handle::after, .trip.selected .handle::after { background: var(--foreground) }

.inner-handles {
  position: absolute;
  inset-block: 0;
  pointer-events: none;

  & > * {
    position: absolute;
    inset-block: 0;
    width: clamp(0px, var(--handle-width) - var(--room), 100% / 3);
    background: linear-gradient(var(--foreground) 0 0) center / 2px 50% no-repeat;
    cursor: ew-resize;
    pointer-events: auto;
  }

  & .arrival { left: 0 }
  & .departure { right: 0 }
}

/* The ring shows where one bar ends and another begins. */
.bar {
  --ring: 0 0 0 1px var(--sheet);
  position: absolute;
  inset: 0;
  container-type: inline-size;
  cursor: grab;
  display: grid;
  place-items: center;
  width: 100%;
  min-height: 0;
  padding: 0;
  overflow: clip;
  border: 0;
  border-radius: 0.3rem;
  background: var(--hue);
  box-shadow: var(--ring);
  color: var(--sheet);
  font-size: 0.72rem;
  font-weight: 600;
  line-height: 1;

  & .length { position: relative }
  &:focus-visible { outline: 2px solid var(--primary-text); outline-offset: 2px }
}

@container (width < 17px) {
  .bar .length { opacity: 0 }
}

.tentative .bar {
  background: repeating-linear-gradient(
    135deg,
    color-mix(in srgb, var(--hue) 28%, var(--sheet)) 0 3px,
    color-mix(in srgb, var(--hue) 10%, var(--sheet)) 3px 6px
  );
  box-shadow: inset 0 0 0 1.5px var(--hue), var(--ring);
  color: var(--foreground);
}

.over-days { position: absolute; top: 0; bottom: 0; background: var(--over) }

.trip.over {
  border-radius: 0.3rem;
  box-shadow: 0 0 0 1.5px var(--sheet), 0 0 0 3px var(--over);
}

.trip.selected .bar { --ring: 0 0 0 1.5px var(--sheet), 0 0 0 3px var(--foreground) }
