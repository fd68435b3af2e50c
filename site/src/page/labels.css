.labels { margin: 0; padding: 0; list-style: none; pointer-events: none; user-select: none; }

li {
  position: absolute;
  margin: 0;
  width: max-content;
  min-width: min-content;
  padding: 2px 7px;
  translate: -50% -40%;
  border-radius: 9px;
  font-size: 11px;
  line-height: 13px;
  text-align: center;
  color: white;
  background: #0d1e24b3;
}

b, span { white-space: nowrap; }
b { font-weight: 600; }
.marked { color: #2b1400; background: var(--marked); }
.tiny li { padding: 0 3px; font-size: 0; line-height: 11px; }
.tiny b { font-size: 8px; }
