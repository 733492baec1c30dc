header {
  display: flex;
  align-items: center;
  gap: 8px;
}

h2 {
  flex: 1;
  margin: 0;
  font-size: 1.35em;
  overflow-wrap: anywhere;
}

.wordings {
  display: grid;
  grid-template-columns: repeat(auto-fit, minmax(230px, 1fr));
  gap: 8px;
  margin: 8px 0 14px;
}

blockquote {
  margin: 0;
  padding: 8px 12px;
  overflow-x: auto;
  border: 0;
  border-left: 3px solid var(--tone);
  border-radius: 0 6px 6px 0;
  background: var(--paper);
  color: var(--foreground);
}

.details {
  display: grid;
  grid-template-columns: 1fr 1fr;
  align-items: center;
  gap: 8px;
}

.details :is(input, select) {
  width: 100%;
  min-width: 0;
}

.details button {
  justify-self: start;
}

p.earlier {
  margin-top: 8px;
  font-weight: 600;
}

p.formerly {
  margin: -8px 0 12px;
}
