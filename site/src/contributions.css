.shares { --background: #10131f; container-type: inline-size; }
.shares :global(:is(th, td)) { height: auto; padding: 4px 5px; }

/* The figures never wrap. To make room for them the names do, and a narrow panel has smaller type. */
.shares :global(:is(th, td):first-child) { white-space: normal; overflow-wrap: anywhere; }
.shares :global(table) { font-size: min(1em, 4.05cqw); }

.total { color: var(--primary-text); }

.share {
  display: block;
  min-width: 4.3em;
  padding-bottom: 3px;
  background:
    linear-gradient(#f0428f 0 0) right bottom / calc(var(--share) * 100%) 3px no-repeat,
    linear-gradient(var(--border) 0 0) right bottom / 100% 3px no-repeat;
}

.weights { fill: #f0428f; opacity: 0.6; }
