.tags rect { fill: white; stroke: #10131f; stroke-width: 1px; vector-effect: non-scaling-stroke; }
.tags text { fill: #10131f; font-weight: 700; white-space: pre; }
.tags .is-faded { opacity: 0.15; }
