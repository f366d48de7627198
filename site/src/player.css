.player {
  display: grid;
  grid-template-columns: minmax(0, 1fr);
  gap: 6px;
  padding: 8px 12px 10px;
  background: var(--card);
  border-top: 1px solid var(--border);
}

.player header { display: flex; flex-wrap: wrap; align-items: center; gap: 4px }

.player h2 {
  display: flex;
  flex: 1 1 18rem;
  flex-wrap: wrap;
  align-items: center;
  gap: 2px 8px;
  margin: 0;
  font-size: 15px;
  overflow-wrap: anywhere;
}

/* On a phone, a test drive's short title shares its line with the buttons. */
.player h2.short { flex-basis: auto }

.controls { display: flex; margin-inline-start: auto; align-items: center; gap: 2px }
.play { min-width: 80px }

.kind {
  display: inline-flex;
  align-items: center;
  gap: 4px;
  padding: 2px 8px;
  font-size: 12px;
  color: var(--tone);
  background: var(--tone-soft);
  border-radius: 99px;
}

.frames { display: flex; margin: 0; padding: 2px; overflow-x: auto; list-style: none }
.frames li { display: flex; flex: none; align-items: center; margin: 0 }
.frames li + li::before { width: 12px; height: 3px; content: ""; background: var(--ring) }
.frames li[data-stage="ahead"]::before { background: var(--border) }

.frame {
  display: grid;
  justify-content: stretch;
  gap: 1px;
  min-width: 100px;
  padding: 5px 9px;
  text-align: start;
  white-space: nowrap;
  background: var(--background);
  border: 1px solid var(--border);
  border-radius: var(--radius);
}

[data-stage="ahead"] .frame { color: var(--muted-foreground); border-style: dashed }
.frame[aria-current="true"] { border-color: var(--ring); box-shadow: 0 0 0 1px var(--ring) }
.player[data-kind] li:last-child .frame { color: var(--tone); background: var(--tone-soft) }

.player[data-kind] li:last-child .frame[aria-current="true"] {
  border-color: var(--tone);
  box-shadow: 0 0 0 1px var(--tone);
}

.event { font-size: 12px; color: var(--muted-foreground) }
.event b { color: var(--primary-text) }
.flags { display: flex; gap: 3px; min-height: 17px }

.flags span, .in-force {
  padding: 0 4px;
  font-size: 11.5px;
  line-height: 17px;
  color: var(--success);
  background: var(--success-soft);
  border-radius: 4px;
}

.flags .in-force {
  font-style: normal;
  color: var(--destructive);
  background: none;
  box-shadow: inset 0 0 0 1px currentcolor;
}

/* Many rules can be broken at one step, and their warnings mustn't crowd out the grid. */
.telling { max-height: 6rem; margin: 0; overflow-y: auto; color: var(--muted-foreground) }
.telling strong { font-weight: 600; color: var(--tone) }
.stuck { margin: 0; font-weight: 600 }
.log-notes { margin: 0; font-size: 13px; overflow-wrap: anywhere }

.sending {
  display: flex;
  flex-wrap: wrap;
  align-items: center;
  gap: 4px 6px;
  max-height: 6rem;
  overflow-y: auto;
}

.mended { color: var(--success); background: var(--success-soft) }
.so-far { color: var(--warning); background: var(--warning-soft) }
.so-far h2 { display: block }
.so-far h2 :global(svg) { display: inline; margin-inline-end: 8px; vertical-align: -3px }
.remaining { font-weight: 400 }
