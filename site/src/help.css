.help { width: min(40rem, 100vw - 2rem); max-width: none; }
h2 { outline: none; }
ul { display: grid; gap: 4px; margin: 0 0 14px; }
.help :global(dl.shortcuts) { display: grid; grid-template-columns: repeat(auto-fit, minmax(15rem, 1fr)); gap: 0 28px; }
