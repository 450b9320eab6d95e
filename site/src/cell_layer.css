.fills { shape-rendering: crispEdges; }
.fills .metal { fill: #c3c9d6; }
.fills .insulator { fill: url(#hatching); }
.fills .undetermined { fill: #1b1e29; }

.rules line { stroke: rgb(8 10 20 / 0.3); stroke-width: 1px; vector-effect: non-scaling-stroke; }
