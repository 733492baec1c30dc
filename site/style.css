@import "stet/look";

@palette { color: #27466e; gray: warm }

:root {
  --font-size: 14px;
  --font-serif: Charter, "Iowan Old Style", "Palatino Linotype", Georgia, "Liberation Serif", serif;
  --font-heading: var(--font-serif);
  --paper: light-dark(#fffdf8, #1d1b18);
  --desk: light-dark(#f5f1e8, #151412);
  --doubt: light-dark(#b93815, #ff9270);
  --loop: light-dark(#7040b0, #c5a3f5);
  --sure: light-dark(#23704a, #7fd0a2);
  --supposed: light-dark(#0f6a8a, #76c8e6);
}

math {
  font-family: "STIX Two Math", "Latin Modern Math", "Cambria Math", "DejaVu Math TeX Gyre", math;
}

/* A passage has the same colors wherever it's shown: a tone for its ink, and a wash behind it. */
[data-tone] {
  --tone: var(--muted-foreground);
  --wash: color-mix(in srgb, var(--tone) 9%, var(--paper));
  --ink: var(--tone);
  --fill: var(--wash);
}

[data-tone="doubted"] {
  --tone: var(--doubt);
  --wash: light-dark(#fbc4ad, #5e2a1a);
  --ink: var(--paper);
  --fill: var(--tone);
}

[data-tone="shaded"] {
  --tone: light-dark(#9c4a0c, #f2b276);
  --wash: light-dark(#fde6c8, #40301c);
}

[data-tone="circular"] {
  --tone: var(--loop);
  --wash: light-dark(#eee4fa, #322842);
}

[data-tone="settled"] {
  --tone: var(--sure);
  --wash: light-dark(#e5f3e6, #1e3025);
}

[data-tone="waiting"] {
  --tone: light-dark(#47607f, #a6bcd9);
  --wash: light-dark(#e9eef5, #242b35);
}

.prose {
  font-family: var(--font-serif);
  font-size: 1.1em;
  line-height: 1.5;
  overflow-wrap: anywhere;
}

.notes {
  height: 100%;
  padding: 14px 16px 40px;
  overflow: auto;
}

.notes section {
  margin-top: 14px;
  padding-top: 12px;
  border-top: 1px solid var(--border);
}

.notes h3 {
  margin: 0 0 6px;
  color: var(--muted-foreground);
  font: 600 11.5px/1.4 var(--font-sans);
  letter-spacing: 0.06em;
  text-transform: uppercase;
}

.notes p {
  margin: 0;
}

/* The list of passages to link to is as wide as its rows. */
.passage-options [role="option"] {
  width: min(400px, 90vw);
}

.passage-options .summary {
  flex: 1;
}

.notes [role="tabpanel"] {
  padding-top: 14px;
}

.notes [role="tabpanel"] > section:first-child {
  margin: 0;
  padding: 0;
  border: 0;
}

.bar-menu {
  flex: 0 1 auto;
  min-width: 44px;
  max-width: 320px;
}

.bar-menu > span:not(.avatar) {
  overflow: hidden;
  text-overflow: ellipsis;
}

.bar-menu .avatar {
  width: 24px;
  height: 24px;
  font-size: 11px;
}
