.labels { margin: 0; padding: 0; list-style: none; pointer-events: none; user-select: none; }

li {
  position: absolute;
  margin: 0;
  padding: 0 7px;
  translate: -50% -40%;
  border-radius: 9px;
  font-size: 11px;
  line-height: 17px;
  white-space: nowrap;
  color: white;
  background: #0d1e24b3;
}

b { font-weight: 600; }
.marked { color: #2b1400; background: var(--marked); }
.tiny li { padding: 0 4px; font-size: 8px; line-height: 11px; }
.tiny span { font-size: 0; }
