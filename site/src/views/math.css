math {
  font-size: 0.94em;
}

math[display="block"] {
  padding: 0.45em 0;
  overflow: auto hidden;
}

mtable {
  math-style: inherit;
}

mtd {
  padding: 0.15em 0.2em;
  text-align: left;
}

.bold {
  font-weight: bold;
}

.unknown {
  font-family: monospace;
  font-size: 0.85em;
}
