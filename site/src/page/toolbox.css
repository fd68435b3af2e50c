header.build { align-items: center; gap: 8px; }
.build span { margin-inline-start: auto; text-align: end; }

.tools { display: grid; grid-template-columns: repeat(4, 1fr); gap: 5px; }
.tools button { flex-direction: column; gap: 2px; height: auto; padding: 6px 0; font-size: 12px; }
.tools button[aria-pressed="true"] { color: var(--primary-foreground); background: var(--primary); }

.setting { display: grid; grid-template-columns: 116px 1fr; align-items: center; gap: 2px; min-height: 44px; }
.setting b { font-size: 13px; }
.setting input { width: 100%; }
.setting p { grid-column: 1 / -1; color: var(--muted-foreground); }
