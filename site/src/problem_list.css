.explored { margin: 0 0 10px; font-size: 12px }
.problems { margin: 0; padding: 0; list-style: none }
.problems li { margin: 0; padding-bottom: 8px }

.problem {
  display: grid;
  justify-content: stretch;
  gap: 2px;
  width: 100%;
  padding: 9px 12px 10px;
  text-align: start;
  overflow-wrap: anywhere;
  background: var(--card);
  border: 1px solid var(--border);
  border-radius: var(--radius);
}

.problem:hover { border-color: var(--tone) }
.problem[aria-current="true"] { border-color: var(--tone); box-shadow: 0 0 0 1px var(--tone) }

.kind {
  display: flex;
  align-items: center;
  gap: 5px;
  font-size: 12px;
  font-weight: 600;
  color: var(--tone);
}

.length { margin-inline-start: auto; font-weight: 400; color: var(--muted-foreground) }
.detail { font-size: 13px; color: var(--muted-foreground) }
.sequence { margin-top: 3px; font-size: 12px }

.all-clear {
  display: grid;
  justify-items: center;
  gap: 8px;
  padding: 28px 18px;
  text-align: center;
  background: var(--success-soft);
  border-radius: var(--radius);
}

.all-clear :global(svg) { width: 44px; height: 44px; color: var(--success) }
.all-clear h2, .all-clear p { margin: 0 }
