@import "stet/look";

@palette { color: #ffc24d; gray: cool }

:root { --font-size: 14px; --radius: 8px; --background: #0b0d16; }

.app { display: grid; grid-template-rows: auto minmax(0, 1fr); height: 100dvh; }

.app > header {
  display: flex;
  flex-wrap: wrap;
  align-items: center;
  gap: 4px;
  padding: 8px 16px;
  border-bottom: 1px solid var(--border);
}

h1 { display: flex; align-items: center; gap: 8px; margin: 0 16px 0 0; font-size: 1.15rem; }
h1 svg { color: var(--primary-text); }

.app > main { display: flex; }
.sheet { display: flex; flex: 1; flex-direction: column; gap: 10px; min-width: 0; padding: 12px 16px; }
.stage { display: flex; flex: 1; min-height: 0; container-type: size; }
.bar { display: flex; flex-wrap: wrap; align-items: center; gap: 6px; }
