.editor {
  width: 29rem;

  h2 { font: 700 1.35rem var(--font-heading); overflow-wrap: anywhere; }
  p { margin: 0; font-size: 0.85rem; }
  .segmented { display: flex; width: 100%; }
  .segmented button { flex: 1; }
  .pair { display: grid; grid-template-columns: repeat(2, minmax(0, 1fr)); gap: 0.9rem 0.75rem; }
  .pair :is(input, select) { width: 100%; min-width: 0; }

  .options { margin-block: -0.5rem; border: 0; }
  .options summary { font-size: 0.85rem; }
  .options .stack { --gap: 0.7rem; margin-top: 0.7rem; }
  .options .stack > :is(label, .pair) + p { margin-top: -0.4rem; }
  .options + .options { margin-top: -0.75rem; }
  .ticks { display: grid; grid-template-columns: repeat(auto-fill, minmax(7.5rem, 1fr)); gap: 0 0.75rem; margin-top: -0.8rem; }
  .ticks label { padding-block: 0.35rem; overflow-wrap: anywhere; }
  .dated-reading { display: grid; grid-template-columns: minmax(0, 3fr) minmax(0, 2fr) auto; align-items: end; gap: 0.4rem 0.5rem; }
  .dated-reading input { width: 100%; min-width: 0; }
  .dated-reading p { grid-column: 1 / -1; }
  .add-reading { align-self: start; justify-self: start; }
  .cancel { margin-inline-start: auto; }
}

/* A bill's form can be longer than the window, so Save and a refusal stay in sight as it scrolls.
   The scroll padding keeps the field that has the focus from going behind them. */
.editor {
  padding-bottom: 0;
  scroll-padding-bottom: 5.5rem;

  &:has([role="alert"]) { scroll-padding-bottom: 12rem; }
  form, footer { background: inherit; }
  footer { position: sticky; bottom: 0; flex-wrap: wrap; margin-inline: -4px; padding: 1rem 4px 1.5rem; }
  [role="alert"] { flex-basis: 100%; }

  /* A shadow shows that more of the form is behind the footer. */
  footer { container-type: scroll-state; }
  @container scroll-state(stuck: bottom) {
    footer::before { content: ""; position: absolute; inset: auto 0 100%; height: 0.75rem; background: linear-gradient(transparent, #00000026); pointer-events: none; }
  }
}

.swatches button {
  width: 2rem;
  height: 2rem;
  min-height: 0;
  border-radius: 50%;

  &[aria-pressed="true"] { box-shadow: 0 0 0 2px var(--sheet), 0 0 0 4px var(--foreground); }
}
