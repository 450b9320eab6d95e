.shares { --background: #10131f; }
.shares :global(:is(th, td)) { padding-inline: 5px; }
.total { color: var(--primary-text); }

.share {
  display: block;
  min-width: 3.8rem;
  padding-bottom: 3px;
  background:
    linear-gradient(#f0428f 0 0) right bottom / calc(var(--share) * 100%) 3px no-repeat,
    linear-gradient(var(--border) 0 0) right bottom / 100% 3px no-repeat;
}

.weights { fill: #f0428f; opacity: 0.6; }
