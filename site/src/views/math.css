math {
  font-size: 0.94em;
}

math[display="block"] {
  padding: 0.45em 0;
  overflow: auto hidden;
}

mtd {
  padding: 0.1em 0.2em;
  math-style: inherit;
}

.unknown {
  font-family: monospace;
  font-size: 0.85em;
}
