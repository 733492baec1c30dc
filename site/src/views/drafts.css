.start {
  width: min(980px, 96vw);
  max-width: none;
}

.sides {
  display: grid;
  grid-template-columns: repeat(auto-fit, minmax(280px, 1fr));
  grid-auto-rows: minmax(0, 1fr);
  gap: 12px;
  height: 54dvh;
}

textarea {
  max-height: none;
  font: 13px/1.5 ui-monospace, monospace;
  field-sizing: fixed;
  resize: none;
}

.preview {
  padding: 10px 16px;
  overflow: auto;
  border: 1px solid var(--border);
  border-radius: 8px;
  background: var(--paper);
}

.preview p {
  margin: 0 0 0.6em;
}

.heading {
  font-size: 1.2em;
  font-weight: 600;
}

footer {
  display: flex;
  flex-wrap: wrap;
  align-items: center;
  gap: 8px;
}

.count {
  flex: 1;
}

.forecast {
  min-height: 1.5em;
  font-weight: 600;
}

.refused {
  color: var(--doubt);
}

small {
  flex: none;
  color: var(--muted-foreground);
}
