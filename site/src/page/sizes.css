.stage-young { color: var(--young); }
.stage-growing { color: var(--growing); }
.stage-silver { color: var(--silver); }
rect { fill: currentColor; }
.held { fill: #e2a64b26; stroke: #e2a64b; }
.key { display: flex; justify-content: space-between; }
.key span { font-size: 12px; }
