.card {
  display: grid;
  grid-template-columns: minmax(0, 1fr);
  gap: 8px;
  margin-bottom: 10px;
  padding: 10px 12px;
  border: 1px solid var(--border);
  border-radius: 10px;
  background: var(--paper);
}

.prose {
  overflow: auto hidden;
}

.new button {
  display: block;
  width: 100%;
  padding: 4px 0;
  text-align: left;
}

.new button:hover {
  background: var(--paper);
}

small {
  color: var(--muted-foreground);
  font: 600 11px var(--font-sans);
}

.offer {
  display: grid;
  grid-template-columns: minmax(0, 1fr);
  gap: 4px;
}

.buttons {
  display: flex;
  gap: 6px;
  padding-top: 4px;
}

figure {
  margin: 0;
  padding: 4px 8px 8px 12px;
  border: 1px dashed var(--border);
  border-radius: 6px;
}

figcaption {
  display: flex;
  align-items: center;
  justify-content: space-between;
  gap: 8px;
  font-size: 12.5px;
}
