@import "stet/look";

@palette { color: #1565d8; gray: cool }

:root {
  --font-size: 14px;
  --radius: 8px;
  --graphite: #171c24;
  --hazard: #ffc629;
  --gap-fill: light-dark(#fff2c4, #40330d);
  --hatching: repeating-linear-gradient(135deg, transparent 0 6px, var(--border) 6px 7px);
  --dots: radial-gradient(light-dark(#aab2bf, #566070) 1px, transparent 1.5px) 0 0 / 7px 7px;
  --stranded: light-dark(#7232c2, #c9a5ff);
  --stranded-soft: light-dark(#f1e9fd, #34254d);
}

/* Each kind of problem has one color, wherever it's shown. */
[data-kind="forbidden"] { --tone: var(--destructive); --tone-soft: var(--destructive-soft) }
[data-kind="stranded"] { --tone: var(--stranded); --tone-soft: var(--stranded-soft) }
[data-kind="unhandled"] { --tone: var(--warning); --tone-soft: var(--warning-soft) }

/* It fills the window, and the page scrolls if the grid and the replay need more. The panel scrolls
   by itself, so it has no say in the height. */
.app { display: grid; grid-template: auto 1fr / minmax(0, 1fr) 330px; min-height: 100dvh }
.app > main { display: flex; flex-direction: column; min-width: 0 }
.app > aside { contain: size }

.editor-panel {
  padding: 12px;
  color: var(--foreground);
  background: var(--popover);
  border: 1px solid var(--input);
  border-radius: 12px;
  box-shadow: 0 12px 32px rgb(0 0 0 / 0.25);
}

/* On a narrow screen the panel goes under the grid, and the page scrolls. */
@media (max-width: 900px) {
  .app { grid-template: none / minmax(0, 1fr); min-height: 0 }
  .app > main { min-height: max(100dvh - 100px, 420px) }
  .app > aside { contain: none }
}
