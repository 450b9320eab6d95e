@import "stet/look";

@palette { color: #ffc24d; gray: cool }

:root { --font-size: 14px; --radius: 8px; }
body { background: #0b0d16; }

.app { display: grid; grid-template-rows: auto 1fr; height: 100dvh; }
.app > header { display: flex; align-items: center; gap: 8px; padding: 10px 16px; }
.app > main { display: grid; min-height: 0; padding: 0 16px 16px; }
h1 { font-size: 1.15rem; white-space: nowrap; }

.stage { display: flex; min-height: 0; container-type: size; }
