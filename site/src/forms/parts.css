.form-dialog { --edge: 24px; width: min(32rem, 100vw - 24px); padding: var(--edge) }

/* A long form scrolls under its buttons, and under the reason that it was refused. */
footer {
  position: sticky;
  bottom: calc(-1 * var(--edge));
  z-index: 1;
  flex-wrap: wrap;
  margin: 0 calc(-1 * var(--edge)) calc(-1 * var(--edge));
  padding: 16px var(--edge);
  background: var(--popover);
}

footer .alert {
  flex-basis: 100%;
  max-height: 6rem;
  margin: 0 0 8px;
  overflow-y: auto;
  overflow-wrap: anywhere;
}

/* A field that gets the focus has to clear them. */
.form-dialog { scroll-padding-bottom: 6rem }
.form-dialog:has(footer .alert) { scroll-padding-bottom: 13rem }

.removal { margin-inline-end: auto }
.field { display: grid; gap: 6px }

.flag-choice {
  display: flex;
  align-items: center;
  justify-content: space-between;
  gap: 12px;
  overflow-wrap: anywhere;
}

.flag-choice .segmented { flex: none }
