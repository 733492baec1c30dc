ol {
  display: grid;
  grid-template-columns: minmax(0, 1fr);
  gap: 10px;
  margin: 10px 0 0;
  padding: 0;
  list-style: none;
}

.doubt {
  display: grid;
  grid-template-columns: minmax(0, 1fr);
  gap: 6px;
  margin: 0;
  padding: 8px 12px 12px;
  border: 1px solid var(--border);
  border-radius: 10px;
  background: var(--paper);
}

.doubt.traced {
  border-color: var(--doubt);
}

.claims {
  display: flex;
  flex-wrap: wrap;
  gap: 4px;
}

.reach {
  display: grid;
  grid-template-columns: 1fr auto;
  align-items: center;
  gap: 12px;
  font-size: 13px;
  font-weight: 600;
}

.reach button[aria-pressed="true"] {
  background: var(--doubt);
  color: var(--paper);
}

.bar {
  height: 5px;
  margin-top: 4px;
  overflow: hidden;
  border-radius: 3px;
  background: var(--border);
}

.bar div {
  height: 100%;
  background: light-dark(#e08a3c, #c9843f);
}
