/* The panels below the calendar. */

.bill-table {
  --background: var(--sheet);

  h2 { margin-bottom: 0.6rem; }
}

.settling {
  p { margin: 0.15rem 0 0.6rem; font-size: 0.8rem; }
  ul { margin: 0; padding: 0; list-style: none; }
  li { display: flex; align-items: center; gap: 0.6rem; margin: 0; padding: 0.45rem 0; border-top: 1px solid var(--rule); }
  li > :first-child { flex: 1; overflow-wrap: anywhere; }
  .repayments { max-height: 18rem; overflow-y: auto; }
  .all-square { display: flex; align-items: center; gap: 0.4rem; margin-top: 1rem; font-size: 1rem; }
}

.house-rules {
  grid-column: 1 / -1;

  p { margin: 0.15rem 0 0.9rem; font-size: 0.8rem; }
  dl { display: grid; grid-template-columns: repeat(auto-fill, minmax(max(15rem, 22%), 1fr)); gap: 1rem 1.75rem; margin: 0; }
  dl > div { display: block; }
  dt { color: var(--foreground); font-weight: 600; }
  dd, label { margin: 0.15rem 0 0; color: var(--muted-foreground); font-size: 0.85rem; font-weight: 400; }
  label { margin-bottom: 0.3rem; }
}
