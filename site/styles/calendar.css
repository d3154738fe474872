/* Every row is a label beside a track, and things are placed along a track in percent. */

.calendar {
  --label-width: 9.5rem;
  --lane-height: 26px;

  .paging { --gap: 0; }
  footer { display: flex; align-items: center; justify-content: space-between; gap: 1rem; margin-top: 0.4rem; }
  footer button { flex: none; margin-left: -0.5rem; }
  footer p { margin: 0; font-size: 0.75rem; text-align: end; }
}

.calendar-body {
  position: relative;
  isolation: isolate;
  margin-top: 0.6rem;
  user-select: none;
  -webkit-user-select: none;
}

.calendar-row {
  display: grid;
  grid-template-columns: var(--label-width) minmax(0, 1fr);
  border-top: 1px solid var(--rule);
}

.group-title {
  margin: 0;
  padding: 0.7rem 0 0.25rem;
  font: 650 0.7rem var(--font-sans);
  letter-spacing: 0.06em;
  text-transform: uppercase;

  small {
    margin-left: 0.6em;
    color: var(--muted-foreground);
    font: 400 0.75rem var(--font-sans);
    letter-spacing: 0;
    text-transform: none;
  }
}

.row-label {
  display: flex;
  flex-direction: column;
  justify-content: center;
  min-width: 0;
  padding-right: 0.6rem;
  line-height: 1.3;

  .name { overflow: hidden; font-weight: 600; text-overflow: ellipsis; white-space: nowrap; }
  button.name { display: block; flex: 0 1 auto; min-width: 0; min-height: 0; padding: 0; text-align: start; }
  button.name:hover { background: none; text-decoration: underline; }
  .figures { z-index: 3; padding-left: 1rem; font-size: 0.8rem; white-space: nowrap; }
  .difference { margin-left: 0.4em; background: var(--sheet); font-weight: 650; }
  small { color: var(--muted-foreground); font-size: 0.75rem; }
}

.track {
  position: relative;
  grid-column: -2;
  height: calc(var(--lanes, 1) * var(--lane-height) + 5px);
}

.placed { position: absolute; top: 0; bottom: 0; }

.in-lane {
  top: calc(var(--lane) * var(--lane-height) + 4px);
  height: calc(var(--lane-height) - 3px);
}

/* The axis and the backdrop */

.axis {
  --lane-height: 34px;
  border-top: 0;

  .month { overflow: hidden; padding-left: 0.4rem; font-size: 0.8rem; font-weight: 600; white-space: nowrap; }

  .day-number {
    top: 1.3rem;
    display: flex;
    justify-content: center;
    color: var(--muted-foreground);
    font-size: 0.7rem;
    white-space: nowrap;
  }
}

.backdrop {
  position: absolute;
  inset: 0 0 0 var(--label-width);
  z-index: -1;

  .weekend { top: 39px; background: var(--weekend); }
  .month-line { border-left: 1px solid var(--rule); }
  .stretch { top: 39px; border-left: 1px dashed var(--strong-rule); }
  .stretch.last { border-right: 1px dashed var(--strong-rule); }
  .pointed { background: var(--highlight); }

  .today {
    top: 39px;
    background:
      radial-gradient(circle at 50% 3px, var(--primary-text) 3px, transparent 3.5px),
      linear-gradient(var(--primary-text) 0 0) center / 1px 100% no-repeat;
  }
}

/* The house */

.sleepers {
  --lane-height: 30px;

  .placed { top: 4px; bottom: 3px; display: flex; align-items: end; }
}

.room {
  --lane-height: 19px;

  .row-label { flex-direction: row; align-items: center; justify-content: space-between; gap: 0.4rem; }
  .row-label .name { font-size: 0.8rem; font-weight: 400; }
  .placed { top: 3px; bottom: 3px; display: flex; align-items: center; }
}

.heads, .holders { display: flex; flex: 1; flex-direction: column; }
.holders { height: 8px; }

.vacant {
  container-type: inline-size;
  display: grid;
  flex: 1;
  place-content: center;
  height: 100%;
  border: 1px dashed var(--muted-foreground);
  border-radius: 5px;
  color: var(--muted-foreground);
  font-size: 0.7rem;
  line-height: 1;
}

@container (width < 38px) {
  .vacant span { display: none; }
}

/* On a phone, each label goes above its track. */
@media (width <= 700px) {
  .calendar { --label-width: 0px; }
  .calendar-row { grid-template-columns: minmax(0, 1fr); }
  .row-label { flex-direction: row; justify-content: space-between; align-items: baseline; padding: 0.3rem 0 0; }
  .axis .month { padding-left: 2px; font-size: 0.7rem; }
  .axis .day-number:not(.monday) { display: none; }
}
