ul { display: grid; gap: 5px; margin: 0; padding: 0; list-style: none; }
li { position: relative; display: flex; gap: 8px; margin: 0; font-size: 13px; line-height: 1.3; }
li :global(svg) { flex: none; margin-top: 2px; }
.met { color: var(--young); }
