.fates { display: grid; grid-template-columns: repeat(3, 1fr); gap: 0; margin: 0; }
.fates div { display: flex; flex-direction: column-reverse; }
.fates dd { margin: 0; font-size: 20px; line-height: 1.1; font-variant-numeric: tabular-nums; }
.fates dt { font-size: 12px; color: var(--muted-foreground); }
