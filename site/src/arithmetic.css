.cross {
  display: grid;
  grid-template-areas: ". north ." "west middle east" ". south .";
  grid-template-columns: repeat(3, 4.8rem);
  justify-content: center;
  gap: 3px;
  text-align: center;
}

.cross span { padding: 5px 0; border-radius: 5px; background: #2a2550; }
.cross .missing { background: none; color: var(--muted-foreground); outline: 1px dashed var(--border); }
.cross .middle { grid-area: middle; background: none; font-weight: 700; outline: 2px solid white; outline-offset: -2px; }
.north { grid-area: north; }
.west { grid-area: west; }
.east { grid-area: east; }
.south { grid-area: south; }

.sum, .note { text-align: center; }
.note { margin-top: -6px; }
.sum strong { color: var(--primary-text); }
