.comparison { --background: #10131f; container-type: inline-size; }
.comparison :global(:is(th, td)) { height: auto; padding: 4px 5px; }

/* As in the shares, the names wrap to make room for the figures, and a narrow panel has smaller type. */
.comparison :global(:is(th, td):first-child) { white-space: normal; }
.comparison :global(table) { font-size: min(1em, 4.3cqw); }

.note { margin-top: -6px; }

.part { display: flex; align-items: center; gap: 6px; white-space: pre-wrap; overflow-wrap: anywhere; }
.part :global(svg) { flex: none; color: var(--muted-foreground); }
.part[aria-pressed="true"] :global(svg) { color: var(--primary-text); }
.part, .link { font-size: inherit; }

.figure {
  display: block;
  min-width: 6em;
  padding-bottom: 5px;
  background:
    linear-gradient(var(--primary) 0 0) left bottom / calc(var(--bar) * 100%) 5px no-repeat,
    linear-gradient(var(--border) 0 0) left bottom / 100% 5px no-repeat;
}
