.new-line {
  display: block;
}

/* If its names could be broken, a wide formula would get a box that's too narrow for it. */
math {
  font-size: 0.94em;
  overflow-wrap: normal;
}

math[display="block"] {
  padding: 0.45em 0;
  overflow: auto hidden;
}

/* The pieces run on like words. */
.in-pieces {
  display: inline;
  white-space: normal;
}

.in-pieces[display="block"] {
  display: block;
  text-align: center;
}

.in-pieces > * {
  display: inline math;
  margin-block: 0.15em;
}

.folded {
  display: block;
}

.folded > * {
  width: max-content;
  margin-block: 0.15em;
}

.folded > * + * {
  margin-left: 1em;
}

/* On paper that's narrower than A4, a formula shrinks until its widest piece fits. */
@media print {
  math {
    font-size: min(0.94em, 100cqi / max(var(--ems, 1), 1));
  }

  math[display="block"] {
    overflow: visible;
  }

  /* A long derivation goes on to the next sheet between two lines, and not through one. Chromium
     loses the cells' baselines in a table that can be parted, so shorter ones are left whole. */
  math[display="block"]:has(> mtable:only-child > :nth-child(16)) {
    display: block;

    & > mtable {
      display: table;
      margin-inline: auto;
    }

    & mtd {
      vertical-align: middle;
      break-inside: avoid;
    }
  }
}

mtable {
  math-style: inherit;
}

mtd {
  padding: 0.15em 0.2em;
  text-align: left;
}

/* The cells' borders join up into one line, however tall the rows are. */
mtd:has(> .rule) {
  padding: 0;
  border-left: 1px solid;
}

mtd:has(> .rule.double) {
  border-left: 4px double;
}

.bold {
  font-weight: bold;
}

.overlined {
  margin-inline: 0.06em;
  padding-top: 0.12em;
  border-top: 1px solid;
}

.unknown {
  font-family: monospace;
  font-size: 0.85em;
}
