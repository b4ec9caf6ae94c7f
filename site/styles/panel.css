/* The panel beside the calendar. */
.panel {
  font-size: 0.9rem;
  font-variant-numeric: tabular-nums;

  & section { display: grid; gap: 0.35rem; align-content: start; padding: 0.8rem 1rem }
  & section + section { border-top: 1px solid var(--rule) }
  & header { display: flex; align-items: center; gap: 0.5rem }
  & h2 { margin: 0; font-family: var(--font-heading); font-size: 1.45rem; overflow-wrap: anywhere }
  & p { margin: 0 }
  & section > button.small { justify-self: start; margin-top: 0.15rem }
  & .actions { display: flex; align-items: center; gap: 0.25rem }
  & .end { margin-left: auto }

  & h3 {
    margin: 0;
    color: var(--muted-foreground);
    font: 600 0.7rem/1.4 var(--font-sans);
    letter-spacing: 0.06em;
    text-transform: uppercase;
  }
}

.figure { font: 600 1.3rem/1.2 var(--font-heading) }
.why { color: var(--muted-foreground); font-size: 0.82rem; overflow-wrap: anywhere }
.over-anyway { color: var(--over) }

.findings {
  display: grid;
  gap: 0.25rem;
  margin: 0.15rem 0;
  padding: 0;
  list-style: none;

  & li { display: flex; gap: 0.4rem; margin: 0 }
  & svg { flex: none; margin-top: 0.15rem }
  & .good { color: var(--fine) }
  & .bad { color: var(--over); font-weight: 600 }
}

.trip-card {
  display: grid;
  justify-content: start;
  gap: 0.1rem;
  padding: 0.5rem 0.7rem;
  border-radius: 0.4rem;
  background: color-mix(in srgb, var(--over) 9%, transparent);
  box-shadow: inset 3px 0 var(--over);
  text-align: start;
  white-space: normal;
  overflow-wrap: anywhere;

  & b { color: var(--over) }
  &:hover { background: color-mix(in srgb, var(--over) 15%, transparent) }
}

.wanted input {
  display: inline-block;
  width: 3.2rem;
  min-height: 0;
  padding: 0.15rem 0.3rem;
  text-align: center;

  &::placeholder { color: var(--foreground) }
  &:focus::placeholder { color: transparent }
  &:invalid { border-color: var(--over); color: var(--over) }
}

/* A length that's refused reads as a blank one, so the return that's found isn't for what's typed. */
.return:has(input:invalid) :is(.wanted b, button) { display: none }
.return:not(:has(input:invalid)) .refused { display: none }

@media (700px <= width < 1050px) {
  .panel { display: grid; grid-template-columns: 1fr 1fr }
  .panel section:nth-child(2) { border-top: 0 }
}
