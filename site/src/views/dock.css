.dock {
  position: absolute;
  inset: auto 12px 14px;
  display: grid;
  grid-template-columns: 1fr auto;
  align-items: center;
  gap: 4px 12px;
  width: fit-content;
  margin: 0 auto;
  padding: 8px 10px 10px 14px;
  border: 1px solid var(--border);
  border-radius: 12px;
  background: var(--card);
  box-shadow: 0 8px 30px rgb(40 30 10 / 0.22);
  user-select: none;
}

p {
  margin: 0;
}

.close {
  justify-self: end;
}

.choices {
  display: flex;
  flex-wrap: wrap;
  grid-column: 1 / -1;
  gap: 4px;
}

.choices button {
  gap: 4px;
  padding-inline: 7px;
}
