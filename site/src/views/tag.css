.tag {
  display: inline-flex;
  flex: none;
  align-items: center;
  gap: 3px;
  padding: 0 6px 0 5px;
  border: 1px solid color-mix(in srgb, var(--tone) 55%, transparent);
  border-radius: 99px;
  background: var(--fill);
  color: var(--ink);
  font: 600 11px/16px var(--font-sans);
  white-space: nowrap;
}

.tag span {
  max-width: 200px;
  overflow: hidden;
  text-overflow: ellipsis;
}

.tag :global(svg) {
  width: 11px;
  height: 11px;
}

button {
  display: inline-flex;
  border-radius: 99px;
}

.earlier {
  border-style: dashed;
  font-style: italic;
}
