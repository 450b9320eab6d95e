/* The board is as large as fits in its stage, and the drawing fills it exactly. */
.board {
  width: min(100cqw, 100cqh * var(--ratio));
  margin: auto;
  user-select: none;
}

svg { display: block; width: 100%; overflow: visible; }
svg :global(text) { text-anchor: middle; dominant-baseline: central; font-variant-numeric: tabular-nums; }

.keeps-clear { clip-path: url(#clearings); }

/* The selection shows where the focus is, so the board needs no ring of its own. */
.board { outline: none; }
svg { cursor: cell; touch-action: none; }
.is-drawing svg { cursor: crosshair; }

.selection rect { fill: none; stroke: white; stroke-width: 2px; vector-effect: non-scaling-stroke; }
.selection .edge { stroke: #0b0d16; stroke-width: 5px; }
.selection .range { fill: rgb(255 255 255 / 0.12); }
.board:focus-visible .range { stroke-width: 3px; }

@media (max-width: 900px), (max-height: 500px), (max-height: 620px) and (pointer: coarse) {
  .board { flex: none; width: 100%; }
  .board.is-zoomed { width: max(100%, var(--columns) * 36px); }

  /* A finger then scrolls the sheet, unless it's drawing. */
  .is-zoomed:not(.is-drawing) svg { touch-action: manipulation; }
}
