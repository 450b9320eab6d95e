.headings { fill: var(--muted-foreground); }
.headings .is-selected { fill: var(--primary-text); font-weight: 700; }
