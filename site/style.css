@import "stet/look";
@import "./styles/calendar.css";
@import "./styles/trips.css";
@import "./styles/guides.css";
@import "./styles/strips.css";
@import "./styles/panel.css";
@import "./styles/forms.css";

@palette { color: #17607a; gray: warm }

:root {
  --font-heading: "Iowan Old Style", "Palatino Linotype", Palatino, Georgia, "Liberation Serif", serif;
  --paper: light-dark(#f5f1e8, #141311);
  --sheet: light-dark(#fffefb, #1f1e1b);
  --rule: light-dark(#e6e0d3, #383631);
  --night: light-dark(#12303d, #0c1f28);
  --over: light-dark(#cf2f27, #ff7468);
  --fine: light-dark(#1f7a4d, #5fcf94);
}

/* A limit, its strip and its countries share a hue. None is red, which is kept for going over. */
[data-hue="0"] { --hue: light-dark(#6b7076, #a2a8af) }
[data-hue="1"] { --hue: light-dark(#2563b0, #74aaf0) }
[data-hue="2"] { --hue: light-dark(#1b7f6b, #55c7ae) }
[data-hue="3"] { --hue: light-dark(#a2690a, #e3b04f) }
[data-hue="4"] { --hue: light-dark(#7651b8, #b59af0) }
[data-hue="5"] { --hue: light-dark(#5c7a1c, #a8c95e) }
[data-hue="6"] { --hue: light-dark(#0d7a99, #5cc4e3) }

html, body { background: var(--paper) }

.masthead {
  display: flex;
  align-items: center;
  gap: 0.25rem 0.5rem;
  padding: 0.5rem 1.25rem;
  background: var(--night);
  color: #f5f1e8;

  & h1 {
    display: flex;
    align-items: center;
    gap: 0.6rem;
    margin: 0 1.25rem 0 0;
    font-size: 1.4rem;
    white-space: nowrap;
  }

  & button.ghost { flex: none; color: inherit }
  & button.all { gap: 0.15rem; padding-inline: 0.5rem }
  & button.ghost:is(:hover, [aria-expanded="true"]) { background: #ffffff22 }
  & .travelers { display: flex; align-items: center; gap: 0.25rem; min-width: 0 }
  & .tools { display: flex; margin-left: auto }
  & h1 svg { color: #f0c060 }
  & [role="tablist"] { min-width: 0; border: 0; box-shadow: none; gap: 0.25rem }

  & [role="tab"] {
    padding: 0.35rem 0.9rem;
    border: 0;
    border-radius: 2rem;
    box-shadow: none;
    color: #c3d3d9;
  }

  /* The open traveler's name stops at either end of the row, so it's never scrolled out of view. */
  & [role="tab"][aria-selected="true"] {
    position: sticky;
    z-index: 1;
    inset-inline: 0;
    max-width: 100%;
    background: color-mix(in srgb, #fff 13%, var(--night));
    box-shadow: 0 0 0 0.25rem var(--night);
    color: #fff;
    white-space: normal;
    overflow-wrap: anywhere;
  }
}

/* The names are in columns, so that as many as possible show at once. */
.traveler-list {
  max-width: none;

  & [role="group"] {
    width: min(var(--columns) * 13rem, 100vw - 3.5rem);
    columns: 10rem var(--columns);
    gap: 0;
  }

  & [role="menuitemradio"] { break-inside: avoid; white-space: normal; overflow-wrap: anywhere }
}

.warning-dot { flex: none; width: 0.5rem; height: 0.5rem; border-radius: 50%; background: #ff7468 }

.example-note {
  display: flex;
  flex-wrap: wrap;
  justify-content: space-between;
  gap: 0.25rem 1rem;
  margin: -0.25rem 0.25rem 0.75rem;
  font-size: 0.9rem;
}

.welcome {
  display: grid;
  justify-items: center;
  gap: 0.75rem;
  padding: 18vh 1rem;
  text-align: center;

  & > svg { width: 3.5rem; height: 3.5rem; color: var(--primary-text); stroke-width: 1.25 }
  & h2 { font-family: var(--font-heading); font-size: 2rem }
  & :is(h2, p) { margin: 0 }
}

.desk > main { max-width: 112rem; margin: auto; padding: 1rem 1.25rem 2rem }

.desk > main > .alert { margin: 0 0 1rem }

/* This follows her down the page. It starts below the masthead, so it can never cover the menu. */
#unsaved {
  position: sticky;
  z-index: 10;
  top: 0.5rem;
  background: color-mix(in srgb, var(--over) 12%, var(--sheet));
  box-shadow: 0 0 0 1px var(--over), 0 0.25rem 0.75rem #0003;
}

.workspace {
  display: grid;
  grid-template-columns: minmax(0, 1fr) 20.5rem;
  gap: 1rem;
  align-items: start;
  margin: 0;
  padding: 0;
}

.workspace > * {
  border: 1px solid var(--rule);
  border-radius: 0.75rem;
  background: var(--sheet);
}

.trip-table {
  padding: 0.75rem 0.9rem;

  & h2 { margin: 0 0 0.5rem; font-family: var(--font-heading); font-size: 1.05rem }
  & tr { --row-background: var(--sheet) }
  & thead th { background: var(--sheet) }
}

@media (width >= 1050px) {
  .workspace { grid-template-rows: auto 1fr }
  .workspace > .panel { grid-row: span 2 }
}

@media (width < 1050px) {
  .workspace { grid-template-columns: minmax(0, 1fr) }
}

@media (width < 700px) {
  .desk > main { padding: 0.75rem 0.5rem }
  .masthead { flex-wrap: wrap; padding-inline: 0.75rem }
  .masthead .travelers { order: 1; width: 100% }
}
