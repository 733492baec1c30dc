.new-line {
  display: block;
}

math {
  font-size: 0.94em;
}

math[display="block"] {
  padding: 0.45em 0;
  overflow: auto hidden;
}

mtable {
  math-style: inherit;
}

mtd {
  padding: 0.15em 0.2em;
  text-align: left;
}

.bold {
  font-weight: bold;
}

.overlined {
  margin-inline: 0.06em;
  padding-top: 0.12em;
  border-top: 1px solid;
}

.unknown {
  font-family: monospace;
  font-size: 0.85em;
}
