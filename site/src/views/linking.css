.adding {
  display: grid;
  grid-template-columns: auto minmax(0, 1fr);
  gap: 8px;
  margin-top: 6px;
}

.notice {
  font-weight: 600;
}

.adding .notice {
  max-width: min(400px, 90vw);
  padding: 4px 8px;
}

label {
  flex: none;
  font-size: 13px;
}
