/* The panel beside the calendar. */

.breakdown {
  display: flex;
  flex-direction: column;

  header { display: flex; align-items: center; }
  header h2 { flex: 1; }
  h2, p { overflow-wrap: anywhere; }
  p { margin: 0.15rem 0 0; font-size: 0.8rem; line-height: 1.4; }
}

.shares, .stretches { margin: 0; padding: 0; list-style: none; }

.shares {
  display: grid;
  grid-template-columns: fit-content(40%) minmax(0, 1fr) auto;
  gap: 0.25rem 0.75rem;
  margin: 0.75rem 0 0.25rem;

  li { display: grid; grid-column: 1 / -1; grid-template-columns: subgrid; align-items: center; margin: 0; }
  .name { overflow: hidden; text-overflow: ellipsis; white-space: nowrap; }
  .band { min-width: 2px; height: 12px; border-radius: 4px; transition: width 0.15s; }
  .figure { grid-column: 3; font-weight: 600; text-align: end; }
  .two-parts { grid-column: 1 / -1; font-size: 0.75rem; font-weight: 400; line-height: 1.2; text-align: end; }
  .sum { padding-top: 0.3rem; border-top: 3px double var(--rule); font-weight: 600; }
}

.stretches {
  margin: 0 -1rem -0.5rem;
  overflow-y: auto;
  scrollbar-width: thin;

  li { margin: 0; padding: 0.5rem 1rem; border-top: 1px solid var(--rule); }
  li:hover { background: var(--highlight); }
  h4 { display: flex; justify-content: space-between; gap: 0.5rem; margin: 0; font-size: 0.85rem; }
  small { margin-left: 0.25em; font-weight: 400; }
  .amounts { display: flex; flex-wrap: wrap; gap: 0 0.7rem; font-size: 0.78rem; }
  .part { min-width: 3.4rem; }
  .period { margin: -0.5rem -1rem 0.5rem; padding: 0.3rem 1rem; background: var(--paper); font-weight: 600; }
  .rule { color: var(--primary-text); }
}

/* Beside the calendar, it takes the calendar's height and scrolls. */
@media screen and (width > 1050px) {
  .breakdown { contain: size; min-height: 28rem; }
}
