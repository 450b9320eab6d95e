/* It keeps its width as its word changes. */
.settle { min-width: 6.5rem; }

.progress { margin: 0 0 0 6px; color: var(--muted-foreground); font-variant-numeric: tabular-nums; }
.progress.is-settled { color: var(--foreground); }

/* The line gives way, so that the grid doesn't change size as its words do. */
@media (min-width: 1251px) {
  .progress { flex: 1 1 0; min-width: 0; overflow: hidden; text-overflow: ellipsis; white-space: nowrap; }
}

@media (max-width: 1250px) {
  .progress { order: 1; width: 100%; margin: 0; }
}
