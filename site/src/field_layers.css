.contours {
  fill: none;
  stroke: #9ff0e6;
  stroke-linecap: round;
  stroke-width: 1.25px;
  opacity: 0.6;
  vector-effect: non-scaling-stroke;
}

.arrows { fill: #ffd98a; stroke: rgb(11 13 22 / 0.6); stroke-width: 0.04; paint-order: stroke; opacity: 0.8; }
