.passage-row {
  display: flex;
  align-items: center;
  gap: 4px;
}

.passage-row > button {
  flex: 1;
  min-width: 0;
  margin-left: -6px;
  padding: 4px 6px;
  border-radius: 6px;
  text-align: left;
}

.passage-row > button:hover {
  background: var(--paper);
}

.summary {
  display: flex;
  align-items: center;
  gap: 7px;
  min-width: 0;
  max-width: 100%;
}

.quote {
  flex: 1;
  overflow: hidden;
  font: 15px/24px var(--font-serif);
  white-space: nowrap;
  mask: linear-gradient(to left, transparent, #000 28px);
}
