header {
  display: flex;
  flex: none;
  align-items: center;
  gap: 6px;
  height: 50px;
  padding: 0 12px;
  border-bottom: 1px solid var(--border);
}

.name {
  display: flex;
  flex: none;
  align-items: center;
  gap: 8px;
  margin-right: 8px;
  font: 600 18px var(--font-serif);
}

.progress {
  display: flex;
  flex: 1;
  align-items: center;
  justify-content: end;
  gap: 8px;
  margin-right: 8px;
  color: var(--muted-foreground);
  font-size: 13px;
  white-space: nowrap;
}

.pips {
  display: flex;
  width: 90px;
  overflow: hidden;
  border-radius: 4px;
}

.pips span {
  flex: 1;
  height: 8px;
  background: var(--border);
}

.pips [data-tone="settled"] {
  order: -1;
  background: var(--sure);
}

@media (max-width: 999px) {
  .progress span {
    display: none;
  }
}

@media (max-width: 760px) {
  header {
    gap: 0;
    padding: 0 4px 0 10px;
  }

  .name,
  .progress {
    margin: 0;
  }

  .words {
    display: none;
  }
}
