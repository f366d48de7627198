/* The path keeps to each cell's top and left margins, so that it never crosses any text. */
.tape { --x: 11px; --y: 9px; position: absolute; inset: 0 -1px -1px 0; pointer-events: none }
:global(th) > .tape { --x: calc(100% - 24px) }

[data-stage="ahead"] { --ink: color-mix(in oklab, var(--ring) 26%, var(--background)) }
[data-stage="done"] { --ink: color-mix(in oklab, var(--ring) 72%, var(--background)) }
[data-stage="current"] { --ink: var(--primary-text); z-index: 1 }

.arm { position: absolute; background: var(--ink); transition: background-color 0.3s }
.arm[data-side="left"], .arm[data-side="right"] { top: calc(var(--y) - 2px); height: 4px }
.arm[data-side="up"], .arm[data-side="down"] { left: calc(var(--x) - 2px); width: 4px }
.arm[data-side="left"] { left: 0; width: calc(var(--x) + 2px) }
.arm[data-side="right"] { left: calc(var(--x) - 2px); right: 0 }
.arm[data-side="up"] { top: 0; height: calc(var(--y) + 2px) }
.arm[data-side="down"] { top: calc(var(--y) - 2px); bottom: 0 }

.tip::after { position: absolute; content: ""; background: inherit }

.tip[data-side="up"]::after {
  left: -5px;
  bottom: 3px;
  width: 14px;
  height: 9px;
  clip-path: polygon(0 0, 100% 0, 50% 100%);
}

.tip[data-side="down"]::after {
  left: -5px;
  top: 9px;
  width: 14px;
  height: 9px;
  clip-path: polygon(50% 0, 100% 100%, 0 100%);
}

.tip[data-side="right"]::after {
  left: -5px;
  top: -5px;
  width: 9px;
  height: 14px;
  clip-path: polygon(0 50%, 100% 0, 100% 100%);
}

.markers { position: absolute; top: 0; left: 2px; z-index: 1; display: flex; gap: 2px }

.marker {
  flex: none;
  min-width: 18px;
  padding: 0 3px;
  font-size: 11px;
  font-weight: 700;
  line-height: 18px;
  color: var(--primary-foreground);
  text-align: center;
  background: var(--primary);
  border-radius: 9px;
}

.marker[data-stage="ahead"] { color: var(--foreground); background: var(--ink) }

.marker[data-stage="current"] {
  color: var(--graphite);
  background: var(--hazard);
  box-shadow: inset 0 0 0 1.5px var(--graphite);
}
