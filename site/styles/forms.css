/* The forms, which open in dialogs. */
.editor {
  width: min(32rem, 100% - 1rem);

  & h2 { margin: 0; font-family: var(--font-heading); font-size: 1.4rem }
  & .pair { display: grid; grid-template-columns: repeat(auto-fit, minmax(8.5rem, 1fr)); gap: 0.75rem }
  & :is(p, ul, h3) { margin: 0 }
  & li + li { margin-top: 0.4rem }
  & footer .aside { margin-right: auto }
  & .travel-days { color: var(--muted-foreground) }
  & .note { align-self: end; color: var(--muted-foreground) }
  & form .alert { position: sticky; bottom: 0 }
  & .sentence { display: flex; flex-wrap: wrap; align-items: center; gap: 0.5rem }
  & .sentence input { width: 3.75rem; text-align: center }
  & .sentence select { width: auto }
}

.permit-fields {
  display: grid;
  grid-template-columns: minmax(0, 1fr) auto;
  gap: 0.5rem;
  padding: 0.6rem;
  border: 1px solid var(--rule);
  border-radius: 0.5rem;

  & input { width: 100% }
  & .pair { grid-column: 1 / -1 }
}

.usage {
  overflow-wrap: anywhere;

  & h2 { font-size: 1.2rem }
  & .total { padding-top: 0.6rem; border-top: 1px solid var(--rule); font-weight: 600 }
  & .note { align-self: start }

  /* A long list scrolls by itself, so that its heading, its total and Copy stay in view. */
  & ul { max-height: 45dvh; padding: 0; overflow-y: auto; list-style: none }
}

[role="listbox"] { max-height: 16rem; overflow-y: auto }
