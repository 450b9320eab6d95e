/* It keeps its width as its word changes. */
.settle { min-width: 6.5rem; }

.progress { margin: 0 0 0 6px; color: var(--muted-foreground); font-variant-numeric: tabular-nums; }
.progress.is-settled { color: var(--foreground); }
