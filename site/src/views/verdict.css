.verdict {
  display: grid;
  gap: 3px;
  margin-bottom: 10px;
  padding: 8px 12px;
  border-radius: 8px;
  background: var(--wash);
}

strong {
  color: var(--tone);
}

.reason {
  display: flex;
  flex-wrap: wrap;
  align-items: center;
  gap: 4px;
}

.checks {
  display: flex;
  align-items: center;
  gap: 10px;
  margin-top: 10px;
  font-size: 13px;
}

.checks button {
  flex: none;
}

.checks button[aria-pressed="true"] {
  border-color: var(--sure);
  background: var(--sure);
  color: var(--paper);
}
