.new-line {
  display: block;
}

math {
  font-size: 0.94em;
}

math[display="block"] {
  padding: 0.45em 0;
  overflow: auto hidden;
}

mtable {
  math-style: inherit;
}

mtd {
  padding: 0.15em 0.2em;
  text-align: left;
}

/* The cells' borders join up into one line, however tall the rows are. */
mtd:has(> .rule) {
  padding: 0;
  border-left: 1px solid;
}

mtd:has(> .rule.double) {
  border-left: 4px double;
}

.bold {
  font-weight: bold;
}

.overlined {
  margin-inline: 0.06em;
  padding-top: 0.12em;
  border-top: 1px solid;
}

.unknown {
  font-family: monospace;
  font-size: 0.85em;
}
