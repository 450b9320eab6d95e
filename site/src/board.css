/* The board is as large as fits in its stage, and the drawing fills it exactly. */
.board {
  width: min(100cqw, 100cqh * var(--ratio));
  margin: auto;
  user-select: none;
}

svg { display: block; width: 100%; overflow: visible; }
text { text-anchor: middle; dominant-baseline: central; font-variant-numeric: tabular-nums; }

.headings { fill: var(--muted-foreground); }

.fills { shape-rendering: crispEdges; }
.fills .metal { fill: #c3c9d6; }
.fills .insulator { fill: url(#hatching); }
.fills .undetermined { fill: #1b1e29; }

.rules { stroke: rgb(8 10 20 / 0.3); stroke-width: 0.025; }

.numbers { fill: #f4f1ff; }
.numbers .typed, .numbers .metal { fill: #10131f; font-weight: 700; }
.numbers .metal { font-weight: 500; }
.numbers .undetermined { fill: #8b91a7; }
