.help { width: min(46rem, 100vw - 24px); max-width: none }
.help h2 { outline: 0 }
.help h3 { margin: 16px 0 6px; font-size: 14px }
.help footer { display: flex; justify-content: end; margin-top: 12px }
.samples { display: grid; grid-template-columns: 5fr 4fr; gap: 6px 16px; margin: 0 }
.samples dd { margin: 0; color: var(--muted-foreground) }
