/* It takes the height that's left, but never less than the headings, two rows and a scroll bar
   need, wherever it's scrolled to. */
.sheet {
  flex: 1 1 0px;
  width: 100%;
  min-height: calc(var(--corner-height) + 150px);
  margin: 0;
  padding: 0;
  border: 0;
  border-radius: 0;
}

.sheet :global(table) { border-collapse: separate; border-spacing: 0 }

/* A cell's own height lets what's in it fill the row. */
.sheet th, .sheet td {
  position: relative;
  height: 1px;
  padding: 0;
  overflow: visible;
  white-space: normal;
  vertical-align: top;
  border-right: 1px solid var(--border);
  border-bottom: 1px solid var(--border);
}

.sheet th { color: var(--foreground); text-align: start; background: var(--muted) }
.sheet th[scope="row"] { position: sticky; left: 0; z-index: 2 }
.sheet th[scope="col"] { position: sticky; top: 0; z-index: 3 }

.sheet th.corner {
  width: 120px;
  left: 0;
  z-index: 4;
  padding: 8px 12px;
  font-weight: 400;
  color: var(--muted-foreground);
}

.heading {
  display: grid;
  place-content: start;
  gap: 1px;
  width: 100%;
  min-width: 92px;
  height: 100%;
  padding: 8px 12px;
  text-align: start;
  white-space: normal;
  border-radius: 0;
}

.heading:hover { background: var(--accent) }
.heading:focus-visible { outline-offset: -2px }
.heading strong { font-weight: 600 }

.heading small {
  font-size: 11px;
  font-weight: 400;
  line-height: 1.25;
  color: var(--muted-foreground);
}

/* A long limit ends in "…". The event's form has all of it. */
.limit {
  display: -webkit-box;
  overflow: hidden;
  -webkit-box-orient: vertical;
  -webkit-line-clamp: 4;
}

.unreached strong { color: var(--muted-foreground) }
.tags small { white-space: nowrap }
.tags { display: flex; flex-wrap: wrap; gap: 0 6px }
.heading .forbidden { font-weight: 600; color: var(--destructive) }
.heading .stranded { font-weight: 600; color: var(--stranded) }

.tile {
  display: grid;
  align-content: center;
  justify-items: start;
  gap: 1px;
  width: 100%;
  min-width: 92px;
  height: 100%;
  min-height: 44px;
  padding: 14px 8px 6px 22px;
  font-size: 13px;
  line-height: 1.3;
  justify-content: start;
  text-align: start;
  cursor: cell;
  border-radius: 0;
}

.tile:hover { background: color-mix(in oklab, var(--ring) 8%, transparent) }

.tile[aria-current="true"], .tile:focus-visible {
  outline: 2px solid var(--foreground);
  outline-offset: -2px;
}

.branch { width: max-content; max-width: 220px }

.branch.taken {
  margin: 0 -4px;
  padding: 0 4px;
  background: var(--card);
  border-radius: 4px;
  box-shadow: 0 0 0 1px var(--ring);
}

.branch i { font-style: normal; color: var(--muted-foreground) }
.branch b { font-weight: 600; white-space: nowrap }
.branch .ignore { font-weight: 400; color: var(--muted-foreground) }

.change {
  padding: 0 4px;
  font-size: 11.5px;
  color: var(--success);
  white-space: nowrap;
  background: var(--success-soft);
  border-radius: 4px;
}

.change.off { color: var(--muted-foreground); background: var(--secondary) }
.gap { display: flex; align-items: center; gap: 4px; font-weight: 600; color: var(--warning) }

.sheet td[data-mark="gap"], .sheet td[data-mark="partial"] {
  background: var(--gap-fill);
  box-shadow: inset 0 0 0 1.5px var(--warning-mark);
}

.sheet td[data-mark="unneeded"], .sheet td[data-mark="unused"] { background: var(--hatching) }

.sheet td[data-mark="unneeded_so_far"], .sheet td[data-mark="unused_so_far"] {
  background: var(--dots);
}

.sheet td[data-mark="unused_so_far"] .branch { background: var(--background) }

.sheet th[scope="col"] .heading { padding-left: 22px }
.sheet th[scope="row"] .heading { align-content: center; padding: 6px 34px 4px 12px }
.sheet th[scope="row"] strong { width: max-content; max-width: 180px; overflow-wrap: anywhere }
.sheet th.here { background: var(--selected) }

/* Scrolling to a cell has to clear the headings, which stay in view. */
.sheet td { scroll-margin: var(--corner-height) 0 0 var(--corner-width) }

.sheet td[data-mark="handled"]:has(:global(.marker:not([data-stage="ahead"]))) {
  background: var(--selected);
}

.robot {
  position: absolute;
  right: 6px;
  bottom: 4px;
  display: grid;
  place-items: center;
  width: 24px;
  height: 24px;
  font-size: 16px;
  color: var(--graphite);
  background: var(--hazard);
  border-radius: 7px;
}
.first-steps { flex: 3; margin: 16px }
