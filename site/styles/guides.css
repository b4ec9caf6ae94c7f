/* What the calendar reveals about the trip in hand. */
.guides { border-top: 1px solid var(--rule); padding-block: 0.2rem }

.guide {
  min-height: 1.5rem;

  & .lane-label { color: var(--muted-foreground) }
  & .span { top: 0.45rem; bottom: 0.45rem; min-width: 2px }
  & .reach { border-radius: 2px; background: var(--hue) }
  & .too-long { border-radius: 2px; background: var(--over) }
  & .wait { bottom: 50%; border-bottom: 2px dotted var(--hue) }

  & .return-pin::after {
    position: absolute;
    top: 50%;
    width: 0.55rem;
    height: 0.55rem;
    translate: -35% -50%;
    rotate: 45deg;
    background: var(--hue);
    content: "";
  }
}

.caption {
  position: absolute;
  inset: 0;
  display: flex;
  align-items: center;

  &.before { flex-direction: row-reverse }

  & b {
    flex: none;
    margin-inline: 0.4rem;
    padding-inline: 0.25rem;
    border-radius: 0.25rem;
    background: var(--sheet);
    font-size: 0.78rem;
    font-weight: 600;
  }
}

.ripples {
  position: absolute;
  inset: 0 0 0 var(--label-width);
  pointer-events: none;

  & svg { display: block; width: 100%; height: 100% }

  & path {
    fill: none;
    stroke: var(--over);
    stroke-width: 2;
    stroke-dasharray: 5 4;
    vector-effect: non-scaling-stroke;
  }
}

@media (prefers-reduced-motion: no-preference) {
  .dragging .ripples path { animation: flow 0.6s linear infinite }
  .pushed-over { animation: jolt 0.7s ease-out }
}

@keyframes flow {
  to { stroke-dashoffset: -9 }
}

@keyframes jolt {
  from { outline: 3px solid var(--over); outline-offset: 2px }
  to { outline: 3px solid transparent; outline-offset: 12px }
}

@media (width < 700px) {
  .guide .lane-label { grid-column: 2; padding: 0 0.3rem; font-size: 0.72rem }
  .guide .track { grid-column: 2; height: 1.4rem }
}
