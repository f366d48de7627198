.toolbar {
  display: flex;
  flex-wrap: wrap;
  align-items: center;
  gap: 4px;
  padding: 4px 12px;
  font-size: 13px;
  border-bottom: 1px solid var(--border);
}

.toolbar p { margin: 0 6px 0 0 }
/* This keeps to one line, or the grid would shift between the two clicks that open a cell. */
.about {
  display: flex;
  flex: 1 1 20rem;
  align-items: center;
  min-width: 0;
  height: 30px;
  overflow: auto hidden;
  white-space: nowrap;
  scrollbar-width: none;
}

.about > * { flex: none }
.about > .selection { flex: 0 1 auto; min-width: 7rem; overflow: hidden; text-overflow: ellipsis }
.actions { display: flex; gap: 6px; margin-inline-start: auto }
.legend { display: flex; gap: 18px; color: var(--muted-foreground) }
.legend span { display: flex; align-items: center; gap: 6px }
.swatch { width: 22px; height: 14px; border: 1px solid var(--input); border-radius: 3px }
.swatch.gap { background: var(--gap-fill); border-color: var(--warning-mark) }
.swatch.unneeded { background: var(--hatching) }
.swatch.so-far { background: var(--dots) }
