.drop { color: var(--primary-text); }

/* The bolt flashes, and then fades so that the numbers under it can be read. */
path {
  fill: none;
  stroke: white;
  stroke-width: 0.07;
  stroke-linecap: round;
  stroke-linejoin: round;
  stroke-dasharray: 1;
  opacity: 0.55;
  animation: strike 1.6s ease-out;
}

path.glow { stroke: rgb(190 215 255 / 0.3); stroke-width: 0.3; }
circle { fill: white; stroke: rgb(255 224 138 / 0.6); stroke-width: 0.16; paint-order: stroke; }

@keyframes strike {
  0% { stroke-dashoffset: 1; opacity: 1; }
  12%, 50% { stroke-dashoffset: 0; opacity: 1; }
}

@media (prefers-reduced-motion: reduce) {
  path { animation: none; }
}
