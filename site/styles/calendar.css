/* Every row is a label beside a track, and things are placed along a track in percent. */

.calendar {
  --label-width: 9.5rem;
  --lane-height: 26px;

  .paging { --gap: 0; }
  footer { display: flex; align-items: center; justify-content: space-between; gap: 1rem; margin-top: 0.4rem; }
  footer button { flex: none; margin-left: -0.5rem; }
  footer p { margin: 0; font-size: 0.75rem; text-align: end; }
}

.calendar-body {
  position: relative;
  isolation: isolate;
  margin-top: 0.6rem;
  user-select: none;
  -webkit-user-select: none;
}

.calendar-row {
  display: grid;
  grid-template-columns: var(--label-width) minmax(0, 1fr);
  border-top: 1px solid var(--rule);
}

.group-title {
  margin: 0;
  padding: 0.7rem 0 0.25rem;
  font: 650 0.7rem var(--font-sans);
  letter-spacing: 0.06em;
  text-transform: uppercase;

  small { margin-left: 0.6em; font: 400 0.75rem var(--font-sans); letter-spacing: 0; text-transform: none; }
}

.row-label {
  display: flex;
  flex-direction: column;
  justify-content: center;
  min-width: 0;
  padding-right: 0.6rem;
  line-height: 1.3;

  .name { overflow: hidden; font-weight: 600; text-overflow: ellipsis; white-space: nowrap; }
  button.name { display: block; min-height: 0; padding: 0; border-radius: 3px; text-align: start; }
  button.name:hover { background: none; text-decoration: underline; }
  .figures { z-index: 3; padding-left: 1rem; font-size: 0.8rem; white-space: nowrap; }
  .difference { margin-left: 0.4em; background: var(--sheet); font-weight: 650; }
  small { font-size: 0.75rem; }
}

.track {
  position: relative;
  grid-column: -2;
  height: calc(var(--lanes, 1) * var(--lane-height) + 5px);
}

.placed { position: absolute; top: 0; bottom: 0; }

.in-lane {
  top: calc(var(--lane) * var(--lane-height) + 4px);
  height: calc(var(--lane-height) - 3px);
}

/* The axis and the backdrop */

.axis {
  --lane-height: 34px;
  border-top: 0;

  .month { overflow: hidden; padding-left: 0.4rem; font-size: 0.8rem; font-weight: 600; white-space: nowrap; }

  .day-number {
    top: 1.3rem;
    display: flex;
    justify-content: center;
    color: var(--muted-foreground);
    font-size: 0.7rem;
    white-space: nowrap;
  }
}

.backdrop {
  position: absolute;
  inset: 0 0 0 var(--label-width);
  z-index: -1;

  .weekend { top: 39px; background: light-dark(#8a6d3b0d, #ffffff06); }
  .month-line { border-left: 1px solid var(--rule); }
  .stretch { top: 39px; border-left: 1px dashed light-dark(#c9bba5, #5a5048); }
  .stretch.last { border-right: 1px dashed light-dark(#c9bba5, #5a5048); }
  .pointed { background: var(--highlight); }

  .today {
    top: 39px;
    background:
      radial-gradient(circle at 50% 3px, var(--primary-text) 3px, transparent 3.5px),
      linear-gradient(var(--primary-text) 0 0) center / 1px 100% no-repeat;
  }
}

/* Bars */

.bar {
  position: absolute;
  inset: 0;
  display: flex;
  justify-content: start;
  width: 100%;
  min-width: 0;
  min-height: 0;
  padding: 0;
  border-radius: 7px;
  font-size: 0.75rem;
  font-weight: 600;
  cursor: grab;
  touch-action: pan-y;

  &.cut-start { border-start-start-radius: 0; border-end-start-radius: 0; }
  &.cut-end { border-start-end-radius: 0; border-end-end-radius: 0; }

  &.tenancy { background: var(--person); color: var(--ink-on-color); box-shadow: 0 0 0 1px var(--sheet); }

  &.trip {
    border: 1.5px dashed var(--person);
    background: repeating-linear-gradient(
      135deg, var(--sheet) 0 4px, color-mix(in srgb, var(--person) 22%, var(--sheet)) 4px 8px
    );
  }

  &.guest { border: 1.5px solid var(--person); background: color-mix(in srgb, var(--person) 35%, var(--sheet)); }
}

.bar-title {
  display: flex;
  align-items: center;
  gap: 0.3em;
  min-width: 0;
  overflow: hidden;
  white-space: nowrap;

  > :first-child { margin-left: 12px; }
  span { overflow: hidden; text-overflow: ellipsis; }
  svg { flex: none; width: 12px; height: 12px; }
}

/* A grip lies mostly inside its bar, so that two bars that touch each keep their own. */
.grip {
  position: absolute;
  inset-block: 0;
  z-index: 2;
  width: clamp(5px, 35%, 12px);
  cursor: ew-resize;
  touch-action: pan-y;

  &::after {
    content: "";
    position: absolute;
    top: calc(50% - 6px);
    left: calc(50% - 1.5px);
    width: 3px;
    height: 12px;
    border-radius: 2px;
    background: var(--ink-on-color);
    box-shadow: 0 0 0 1px #fffc;
    opacity: 0.3;
    transition: opacity 0.1s;
  }
}

.grip-start { left: -1px; }
.grip-end { right: -1px; }
.in-lane:is(:hover, .held) .grip::after { opacity: 1; }
.held { z-index: 3; filter: drop-shadow(0 2px 3px #0004); }

.drawable { cursor: crosshair; touch-action: pan-y; }

.stroke {
  inset-block: 3px;
  z-index: 3;
  border: 1.5px dashed var(--foreground);
  border-radius: 7px;
  background: var(--highlight);
  pointer-events: none;
}

.drag-dates {
  position: absolute;
  bottom: calc(100% + 4px);
  left: 50%;
  padding: 0.1rem 0.5rem;
  border-radius: 6px;
  background: var(--foreground);
  color: var(--sheet);
  font-size: 0.75rem;
  white-space: nowrap;
  translate: -50%;
  pointer-events: none;
}

/* Bills */

.bills { --lane-height: 46px; }

.bar.bill {
  flex-direction: column;
  align-items: stretch;
  gap: 0;
  overflow: hidden;
  background: light-dark(#ece4d6, #3d3630);
  box-shadow: 0 0 0 1.5px var(--sheet);

  &[aria-pressed="true"] { background: var(--foreground); color: var(--sheet); box-shadow: 0 0 0 2px var(--foreground); z-index: 1; }

  .bar-title { height: 19px; }
  .amount { font-weight: 400; }
}

.mosaic {
  position: relative;
  flex: 1;

  .placed { display: flex; flex-direction: column; box-shadow: -1px 0 var(--sheet); }
}

/* The house */

.sleepers {
  --lane-height: 30px;

  .placed { top: 4px; bottom: 3px; display: flex; align-items: end; }
}

.room {
  --lane-height: 19px;

  .row-label { flex-direction: row; align-items: center; justify-content: space-between; gap: 0.4rem; }
  .row-label .name { font-size: 0.8rem; font-weight: 400; }
  .placed { top: 3px; bottom: 3px; display: flex; align-items: center; }
}

.heads, .holders { display: flex; flex: 1; flex-direction: column; }
.holders { height: 8px; }

.vacant {
  container-type: inline-size;
  display: grid;
  flex: 1;
  place-content: center;
  height: 100%;
  border: 1px dashed var(--muted-foreground);
  border-radius: 5px;
  color: var(--muted-foreground);
  font-size: 0.7rem;
  line-height: 1;
}

@container (width < 38px) {
  .vacant span { display: none; }
}

@media (pointer: coarse) {
  .housemate { --lane-height: 34px; }
  .grip { width: clamp(5px, 35%, 24px); }
}

/* On a phone, each label goes above its track. */
@media (width <= 700px) {
  .calendar { --label-width: 0px; }
  .calendar-row { grid-template-columns: minmax(0, 1fr); }
  .row-label { flex-direction: row; justify-content: space-between; align-items: baseline; padding: 0.3rem 0 0; }
  .axis .month { padding-left: 2px; font-size: 0.7rem; }
  .axis .day-number:not(.monday) { display: none; }
}
