@import "stet/look";

@palette { color: #ffc24d; gray: cool }

:root { --font-size: 14px; --radius: 8px; --background: light-dark(white, #0b0d16); }

.app { display: grid; grid-template-rows: auto minmax(0, 1fr); height: 100dvh; }

.app > header {
  display: flex;
  flex-wrap: wrap;
  align-items: center;
  gap: 4px;
  padding: 8px 16px;
  border-bottom: 1px solid var(--border);
}

h1 { display: flex; align-items: center; gap: 8px; margin: 0 16px 0 0; font-size: 1.15rem; }
h1 svg { color: var(--primary-text); }

.app > main { display: flex; }
.sheet { display: flex; flex: 1; flex-direction: column; gap: 10px; min-width: 0; padding: 12px 16px; }
.stage { display: flex; flex: 1; min-height: 0; container-type: size; }
.bar { display: flex; flex-wrap: wrap; align-items: center; gap: 6px; }

aside {
  display: flex;
  flex-direction: column;
  flex: none;
  width: 24rem;
  overflow-y: auto;
  border-left: 1px solid var(--border);
  background: #10131f;
  font-variant-numeric: tabular-nums;
}

aside section { display: grid; grid-template-columns: minmax(0, 1fr); gap: 10px; padding: 14px 18px; border-bottom: 1px solid var(--border); }
aside h2 { display: flex; align-items: baseline; justify-content: space-between; margin: 0; font-size: 1rem; }
aside p { margin: 0; }
aside .value { color: var(--primary-text); font-size: 1.3rem; }
aside .note { color: var(--muted-foreground); font-size: 0.85rem; }
aside .lesson { gap: 4px; }

@media (max-width: 1250px) {
  aside { width: 22rem; }
  aside section { padding-inline: 12px; }
}

/* In a narrow or a low window the whole page scrolls. board.css and layers.css have this query too. */
@media (max-width: 900px), (max-height: 500px), (max-height: 620px) and (pointer: coarse) {
  .app { display: block; height: auto; }
  .app > main { display: block; }
  .app > header, .sheet { padding-inline: 10px; }
  .stage { overflow-x: auto; container-type: normal; }
  aside { width: auto; border-top: 1px solid var(--border); border-left: none; }
}

/* A finger on the grid selects or draws. So where the grid could fill the screen from top to bottom,
   it keeps to one side, and the rest is there to swipe. */
@media (max-height: 500px) and (min-width: 901px), (max-height: 620px) and (pointer: coarse) {
  .stage { max-width: 412px; }

  @media (min-width: 770px) {
    .app > main {
      display: grid;
      grid-template: auto auto 1fr / max(50%, 446px) minmax(0, 1fr);
      align-items: start;
    }

    .sheet { display: contents; }
    .sheet > * { grid-column: 1; margin: 5px 10px; }
    .sheet > :first-child { grid-column: 1 / -1; }

    /* A browser gives the grid a touch that's merely near it. */
    .sheet > .stage { max-width: none; margin-right: 24px; }
    aside { grid-area: 2 / 2 / -1; border-left: 1px solid var(--border); }
  }
}

@media (max-width: 560px) {
  h1 { width: 100%; }
}
