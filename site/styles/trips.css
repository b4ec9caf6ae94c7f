/* The rows of countries. The bars in them have their own sheet, src/calendar/bars.css. */
.rows { position: relative }

.country-row {
  --bar-height: calc(var(--row-height) - 1px);
  border-bottom: 1px solid color-mix(in srgb, var(--rule) 55%, transparent);

  & :is(.lane-label, .hint) { height: var(--bar-height) }
  & .track { padding-top: var(--bar-height); cursor: cell; touch-action: pan-y }
  & .track:hover { background: color-mix(in srgb, var(--hue) 5%, transparent) }
  & .name { overflow: hidden; text-overflow: ellipsis; white-space: nowrap }
}

.code {
  flex: none;
  width: 1.75rem;
  border-radius: 0.25rem;
  background: color-mix(in srgb, var(--hue) 14%, transparent);
  color: var(--hue);
  font-size: 0.68rem;
  font-weight: 700;
  line-height: 1.2rem;
  text-align: center;
}

.hint {
  position: absolute;
  inset: 0;
  display: flex;
  align-items: center;
  justify-content: center;
  color: var(--muted-foreground);
  font-size: 0.78rem;
  pointer-events: none;
}

.add-country input {
  min-width: 10rem;
  min-height: var(--row-height);
  padding: 0 0.9rem;
  border-color: transparent;
  background: none;
  box-shadow: none;
  font-size: 0.85rem;
}

.permit {
  position: relative;
  height: calc(var(--row-height) / 2);
  color: var(--hue);
  pointer-events: none;

  & .span { top: 0.1rem; bottom: 0.35rem; min-width: 2px; border: 2px solid; border-top: 0 }
  & .caption b { font-size: 0.68rem; line-height: 1.2 }
}

.dragging .country-row .track { cursor: grabbing }

@media (width < 700px) {
  .country-row .name { display: none }
}
