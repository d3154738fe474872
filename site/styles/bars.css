/* The bars that stays and bills are drawn as. */

.bar {
  position: absolute;
  inset: 0;
  display: flex;
  justify-content: start;
  width: 100%;
  min-width: 0;
  min-height: 0;
  padding: 0;
  border-radius: 7px;
  font-size: 0.75rem;
  font-weight: 600;
  cursor: grab;
  touch-action: pan-y;

  &.cut-start { border-start-start-radius: 0; border-end-start-radius: 0; }
  &.cut-end { border-start-end-radius: 0; border-end-end-radius: 0; }

  /* These can't be dragged by the middle. */
  &.cut-start:is(.cut-end, .tenancy) { cursor: pointer; }

  &.tenancy { background: var(--person); color: var(--ink-on-color); box-shadow: 0 0 0 1px var(--sheet); }

  &.trip {
    border: 1.5px dashed var(--person);
    background: repeating-linear-gradient(
      135deg, var(--sheet) 0 4px, color-mix(in srgb, var(--person) 22%, var(--sheet)) 4px 8px
    );
  }

  &.guest { border: 1.5px solid var(--person); background: color-mix(in srgb, var(--person) 35%, var(--sheet)); }
}

.bar-title {
  display: flex;
  align-items: center;
  gap: 0.3em;
  min-width: 0;
  overflow: hidden;
  white-space: nowrap;

  > :first-child { margin-left: 12px; }
  span { overflow: hidden; text-overflow: ellipsis; }
  svg { flex: none; width: 12px; height: 12px; }
}

/* A grip lies mostly inside its bar, so that two bars that touch each keep their own. */
.grip {
  position: absolute;
  inset-block: 0;
  z-index: 2;
  width: clamp(5px, 35%, 12px);
  cursor: ew-resize;
  touch-action: pan-y;

  &::after {
    content: "";
    position: absolute;
    top: calc(50% - 6px);
    left: calc(50% - 1.5px);
    width: 3px;
    height: 12px;
    border-radius: 2px;
    background: var(--ink-on-color);
    box-shadow: 0 0 0 1px #fffc;
    opacity: 0.3;
    transition: opacity 0.1s;
  }
}

.grip-start { left: -1px; }
.grip-end { right: -1px; }
.in-lane:is(:hover, .held) .grip::after { opacity: 1; }
.held { z-index: 3; filter: drop-shadow(0 2px 3px #0004); }

.drawable { cursor: crosshair; touch-action: pan-y; }

.stroke {
  inset-block: 3px;
  z-index: 3;
  border: 1.5px dashed var(--foreground);
  border-radius: 7px;
  background: var(--highlight);
  pointer-events: none;
}

.drag-dates {
  position: absolute;
  bottom: calc(100% + 4px);
  left: 50%;
  padding: 0.1rem 0.5rem;
  border-radius: 6px;
  background: var(--foreground);
  color: var(--sheet);
  font-size: 0.75rem;
  white-space: nowrap;
  translate: -50%;
  pointer-events: none;
}

/* Bills */

.bills { --lane-height: 46px; }

.bar.bill {
  flex-direction: column;
  align-items: stretch;
  gap: 0;
  overflow: hidden;
  background: var(--rule);
  box-shadow: 0 0 0 1.5px var(--sheet);

  &[aria-pressed="true"] { background: var(--foreground); color: var(--sheet); box-shadow: 0 0 0 2px var(--foreground); z-index: 1; }

  .bar-title { height: 19px; }
  .amount { font-weight: 400; }
}

.mosaic {
  position: relative;
  flex: 1;

  .placed { display: flex; flex-direction: column; box-shadow: -1px 0 var(--sheet); }
}

/* A narrow bar drops its amount, then its words, and then its icon. */
.in-lane { container-type: inline-size; }

@container (width < 90px) {
  .bar.bill .amount { display: none; }
}

@container (width < 60px) {
  .bar:not(.bill) .bar-title span { display: none; }
  .bar-title { width: 100%; justify-content: center; }
  .bar-title > :first-child { margin-left: 0; }
  .grip::after { opacity: 0; }
  .mosaic .placed { box-shadow: none; }
}

@container (width < 18px) {
  .bar-title { visibility: hidden; }
}

@media (pointer: coarse) {
  .housemate { --lane-height: 34px; }
  .grip { width: clamp(5px, 35%, 24px); }
  .grip-start::after { left: 5px; }
  .grip-end::after { left: calc(100% - 8px); }
}
