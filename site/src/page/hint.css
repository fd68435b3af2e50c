.hint {
  position: absolute;
  bottom: 6px;
  left: 8px;
  max-width: calc(100% - 130px);
  margin: 0;
  padding: 3px 10px;
  border-radius: 8px;
  font-size: 13px;
  line-height: 1.35;
  background: #0d1e24cc;
  pointer-events: none;
}

em { display: block; font-style: normal; color: #ffd796; }

@media (max-width: 760px) { .hint { font-size: 10px; } }
