/* The forms, which open in dialogs. */
.editor {
  width: min(32rem, 100% - 1rem);

  & h2 { margin: 0; font-family: var(--font-heading); font-size: 1.4rem }
  & .pair { display: grid; grid-template-columns: repeat(auto-fit, minmax(8.5rem, 1fr)); gap: 0.75rem }
}
