.editor {
  display: grid;
  grid-template-columns: minmax(0, 1fr);
  gap: 8px;
  width: min(28rem, 100vw - 40px);
  font-size: 14px;
}

.editor label { margin: 0; font-size: 12px; color: var(--muted-foreground) }
.editor input { width: 100% }
.reading p { margin: 0; font-size: 13px; overflow-wrap: anywhere }
.editor footer { display: flex; flex-wrap: wrap; gap: 6px }
