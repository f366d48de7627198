.panel {
  display: grid;
  grid-template: auto minmax(0, 1fr) / minmax(0, 1fr);
  background: var(--sidebar);
  border-left: 1px solid var(--border);
}

.panel :global([role="tablist"]) { margin: 0; padding: 4px 12px 0 }
.contents { margin: 0; padding: 12px; overflow: auto }

.count {
  min-width: 20px;
  padding: 0 6px;
  font-size: 12px;
  line-height: 20px;
  color: var(--graphite);
  background: var(--hazard);
  border-radius: 10px;
}

.count.clear { color: var(--success); background: var(--success-soft) }

.intro { margin: 0 0 10px; font-size: 13px; color: var(--muted-foreground) }
.remaining { margin: 0 0 10px; font-size: 13px; font-weight: 600 }
.contents h3 { margin: 14px 0 6px; font-size: 13px }
.cards { margin: 0; padding: 0; list-style: none }
.cards li { margin: 0 0 8px }

.item {
  display: grid;
  grid-template-columns: minmax(0, 1fr) auto;
  gap: 3px 8px;
  width: 100%;
  padding: 10px 12px;
  text-align: start;
  overflow-wrap: anywhere;
  background: var(--card);
  border: 1px solid var(--border);
  border-radius: var(--radius);
}

.item:hover { border-color: var(--ring) }
.item :global(svg), .item small { color: var(--muted-foreground) }
.item small, .item .status { grid-column: 1 / -1; font-size: 13px }
