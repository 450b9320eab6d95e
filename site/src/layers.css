.bar { gap: 4px 14px; margin-left: auto; }
.zoom { display: none; }
.decimals { display: flex; align-items: center; font-weight: inherit; }
.decimals select { width: auto; }

/* This keeps the header to one row on a small laptop. */
@media (max-width: 1380px) {
  .bar { gap: 4px 8px; }
  label { gap: 3px; font-size: 0.8rem; }
}

@media (max-width: 900px), (max-height: 500px), (max-height: 620px) and (pointer: coarse) {
  .bar { justify-content: space-between; gap: 4px; width: 100%; }
  .zoom { display: flex; }
}
