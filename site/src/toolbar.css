.toolbar { display: flex; flex-wrap: wrap; align-items: center; gap: 4px; padding: 6px 12px; font-size: 13px; border-bottom: 1px solid var(--border) }
.toolbar p { margin: 0 6px 0 0 }
.actions { display: flex; gap: 6px; margin-inline-start: auto }
.legend { display: flex; flex-wrap: wrap; gap: 2px 18px; color: var(--muted-foreground) }
.legend span { display: flex; align-items: center; gap: 6px }
.swatch { width: 22px; height: 14px; border: 1px solid var(--input); border-radius: 3px }
.swatch.gap { background: var(--gap-fill); border-color: var(--warning-mark) }
.swatch.unneeded { background: var(--hatching) }
