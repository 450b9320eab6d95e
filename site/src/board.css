/* The board is as large as fits in its stage, and the drawing fills it exactly. */
.board {
  width: min(100cqw, 100cqh * var(--ratio));
  margin: auto;
  user-select: none;
}

svg { display: block; width: 100%; overflow: visible; }
text { text-anchor: middle; dominant-baseline: central; font-variant-numeric: tabular-nums; }

.headings { fill: var(--muted-foreground); }

.fills { shape-rendering: crispEdges; }
.fills .metal { fill: #c3c9d6; }
.fills .insulator { fill: url(#hatching); }
.fills .undetermined { fill: #1b1e29; }

.rules line { stroke: rgb(8 10 20 / 0.3); stroke-width: 1px; vector-effect: non-scaling-stroke; }

.keeps-clear { clip-path: url(#clearings); }

.numbers { fill: #f4f1ff; }
.numbers .typed, .numbers .metal { fill: #10131f; font-weight: 700; }
.numbers .metal { font-weight: 500; }
.numbers .undetermined { fill: #8b91a7; }

.tags rect { fill: white; stroke: #10131f; stroke-width: 1px; vector-effect: non-scaling-stroke; }
.tags text { fill: #10131f; font-weight: 700; white-space: pre; }
.tags .is-faded { opacity: 0.15; }

/* The selection shows where the focus is, so the board needs no ring of its own. */
.board { outline: none; }
svg { cursor: cell; touch-action: none; }
.is-drawing svg { cursor: crosshair; }
.headings .is-selected { fill: var(--primary-text); font-weight: 700; }

.selection rect { fill: none; stroke: white; stroke-width: 2px; vector-effect: non-scaling-stroke; }
.selection .edge { stroke: #0b0d16; stroke-width: 5px; }
.selection .range { fill: rgb(255 255 255 / 0.12); }
.board:focus-visible .range { stroke-width: 3px; }

@media (max-width: 900px), (max-height: 500px), (max-height: 620px) and (pointer: coarse) {
  .board { flex: none; width: 100%; }
  .board.is-zoomed { width: max(100%, var(--columns) * 36px); }

  /* A finger then scrolls the sheet, unless it's drawing. */
  .is-zoomed:not(.is-drawing) svg { touch-action: manipulation; }
}
