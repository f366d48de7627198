.toolbar {
  display: flex;
  flex-wrap: wrap;
  align-items: center;
  gap: 4px;
  padding: 4px 12px;
  font-size: 13px;
  border-bottom: 1px solid var(--border);
}

.toolbar p { margin: 0 6px 0 0 }

/* The legend sets the height even while a selection covers it, or the grid would shift between the
   two clicks that open a cell. */
.about {
  position: relative;
  display: flex;
  flex: 1 1 20rem;
  align-items: center;
  min-width: 0;
  min-height: 30px;
}

.covered { visibility: hidden }

.picked {
  position: absolute;
  inset: 0;
  display: flex;
  align-items: center;
  overflow: auto hidden;
  scrollbar-width: none;
}

.picked > * { flex: none }

.picked > .selection {
  display: -webkit-box;
  flex: 0 1 auto;
  min-width: 7rem;
  overflow: hidden;
  line-height: 15px;
  overflow-wrap: anywhere;
  -webkit-box-orient: vertical;
  -webkit-line-clamp: 2;
}

.actions { display: flex; gap: 6px; margin-inline-start: auto }
.legend { display: flex; flex-wrap: wrap; gap: 2px 14px; color: var(--muted-foreground) }
.legend span { display: flex; align-items: center; gap: 6px }
.swatch { width: 22px; height: 14px; border: 1px solid var(--input); border-radius: 3px }
.swatch.gap { background: var(--gap-fill); border-color: var(--warning-mark) }
.swatch.unneeded { background: var(--hatching) }
.swatch.so-far { background: var(--dots) }
