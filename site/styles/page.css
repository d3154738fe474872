/* The frame of the page, and what its parts have in common. */

:root {
  --font-heading: "Iowan Old Style", "Palatino Linotype", Charter, "Bitstream Charter", Georgia, serif;
  --paper: #f6f1e8;
  --sheet: #fffdf9;
  --rule: #e7dfd2;
  --strong-rule: #c9bba5;
  --weekend: #8a6d3b0d;
  --highlight: #e0a03026;
  --ink-on-color: #241d17;
}

@media screen and (prefers-color-scheme: dark) {
  :root {
    --paper: #171412;
    --sheet: #221e1b;
    --rule: #3d3630;
    --strong-rule: #5a5048;
    --weekend: #ffffff06;
  }
}

html, body { background: var(--paper); }

/* One color for each housemate. Dark text can be read on all of them. */
.color-0 { --person: #f29b7c; }
.color-1 { --person: #6cc0b4; }
.color-2 { --person: #efc25c; }
.color-3 { --person: #9aa8ee; }
.color-4 { --person: #e79ac4; }
.color-5 { --person: #a5c96e; }
.color-6 { --person: #74bde8; }
.color-7 { --person: #c7a17e; }
.color-8 { --person: #c39be6; }
.color-9 { --person: #e97f89; }

/* The color after the housemates' is the landlord's. */
.color-10 { --person: repeating-linear-gradient(135deg, #9a938b 0 2px, #c9c3bb 2px 4px); }

.band { background: var(--person); }

.dotted::before {
  content: "";
  display: inline-block;
  width: 0.7em;
  height: 0.7em;
  margin-right: 0.45em;
  border-radius: 50%;
  background: var(--person);
}

.app {
  max-width: 110rem;
  margin: auto;
  padding: 0 1.25rem 2.5rem;
  font-variant-numeric: tabular-nums;
  print-color-adjust: exact;
}

.top-bar {
  display: flex;
  flex-wrap: wrap;
  align-items: center;
  gap: 0.5rem 0.75rem;
  padding: 0.8rem 0;

  .adders button:not(.primary, :hover) { background: var(--sheet); box-shadow: inset 0 0 0 1px var(--rule); }
  .tools { --gap: 0; }
  hgroup { display: block; flex: 1; min-width: 10rem; }
  h1 { font-size: 1.35rem; line-height: 1.15; }
  p { margin: 0; font-size: 0.85rem; overflow-wrap: anywhere; }
}

.notice {
  display: flex;
  flex-wrap: wrap;
  justify-content: space-between;
  gap: 0.25rem 1rem;
  margin: 0 0 0.75rem;
  padding: 0.45rem 1rem;
  border-radius: 10px;
  background: var(--highlight);

  &.urgent { position: sticky; top: 0.5rem; z-index: 5; background: var(--foreground); color: var(--sheet); }
  &.urgent .link { color: inherit; }
}

.which-house { width: 34rem; }

main {
  display: grid;
  grid-template-columns: minmax(0, 1fr) 22.5rem;
  gap: 1rem;
}

.panel {
  min-width: 0;
  padding: 0.9rem 1rem 1rem;
  border: 1px solid var(--rule);
  border-radius: 14px;
  background: var(--sheet);

  h2 { margin: 0; font: 700 1.25rem var(--font-heading); }
}

@media (width <= 1050px) {
  main { grid-template-columns: minmax(0, 1fr); }
}

@media (width <= 700px) {
  .app { padding-inline: 0.6rem; }
  .top-bar { column-gap: 0.5rem; }
  .top-bar img { display: none; }
  .top-bar h1 { font-size: 1.05rem; }
  .adders { flex: 1 0 100%; }
  .adders button { flex: auto; padding-inline: 0.5rem; }
}
