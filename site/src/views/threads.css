article {
  display: grid;
  grid-template-columns: minmax(0, 1fr);
  gap: 8px;
  margin-bottom: 8px;
  padding: 10px;
  border: 1px solid var(--border);
  border-radius: 8px;
}

article.open {
  border-color: color-mix(in srgb, var(--doubt) 45%, transparent);
  background: var(--paper);
}

.message {
  display: grid;
  grid-template-columns: auto minmax(0, 1fr);
  column-gap: 8px;
}

.message :global(.avatar) {
  grid-row: span 2;
  width: 24px;
  height: 24px;
  font-size: 11px;
}

.byline {
  color: var(--muted-foreground);
  font-size: 12.5px;
}

.byline b {
  color: var(--foreground);
}

.prose {
  overflow: auto hidden;
}

footer {
  display: flex;
  align-items: start;
  gap: 6px;
}

footer > :first-child {
  flex: 1;
  align-self: center;
}

footer > button {
  height: 34px;
}

.resolved {
  color: var(--sure);
  font-weight: 600;
}

.unseen {
  color: var(--doubt);
  font-size: 13px;
}

form {
  display: grid;
  grid-template-columns: minmax(0, 1fr);
  gap: 6px;
  min-width: 0;
}

textarea {
  min-height: 34px;
  padding-block: 6px;
  resize: none;
}

form button {
  justify-self: start;
}
