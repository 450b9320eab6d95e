.choice, .ramp { display: flex; align-items: center; justify-content: space-between; gap: 10px; }
.ramp { white-space: nowrap; }
svg { flex: 1; min-width: 0; height: 12px; border-radius: 6px; shape-rendering: crispEdges; }

/* It stays put as the sections above it come and go. */
section { margin-top: auto; }
