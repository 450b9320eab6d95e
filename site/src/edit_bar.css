.range { width: 7rem; font-variant-numeric: tabular-nums; }
