.range { width: 7rem; font-variant-numeric: tabular-nums; }

form { position: relative; display: flex; gap: 6px; margin-right: 10px; }
.input { width: 10rem; }

/* The bar may wrap anywhere, so a refused name's reason hangs from the bar and not the field. */
.bar { position: relative; }
.naming { position: static; flex: 1 1 7rem; max-width: 14rem; margin: 0 0 0 10px; }
.naming input { flex: 1; width: 0; }
.naming .problem { right: 0; }

.problem {
  position: absolute;
  top: calc(100% + 6px);
  z-index: 1;
  width: 18rem;
  padding: 8px 10px;
  border: 1px solid var(--destructive);
  border-radius: var(--radius);
  background: var(--popover);
}

.swatch { width: 14px; height: 14px; border: 1px solid #6b7186; border-radius: 3px; }
.swatch.metal { border: none; background: #c3c9d6; }
.swatch.insulator { background: repeating-linear-gradient(135deg, #15171f 0 3px, #8b91a7 3px 4px); }
.swatch.blank { background: #421e5c; }

.history { display: flex; }
.pen { color: var(--muted-foreground); text-align: right; }
.fill[aria-pressed="true"] { box-shadow: inset 0 0 0 2px var(--primary); }

@media (max-width: 1380px) {
  .range { width: 5.2rem; padding-inline: 6px; }
  form { flex: 1 1 9rem; margin: 0; }
  .naming { margin: 0; }
  .input { flex: 1; width: 0; }
  .fill { gap: 4px; padding-inline: 5px; }
}

@media (max-width: 560px) {
  .problem { right: 0; }
  .naming { flex-basis: 12rem; max-width: none; }
}
