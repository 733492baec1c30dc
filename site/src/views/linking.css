.adding {
  display: grid;
  grid-template-columns: auto minmax(0, 1fr);
  gap: 8px;
  margin-top: 6px;
}

label {
  flex: none;
  font-size: 13px;
}
