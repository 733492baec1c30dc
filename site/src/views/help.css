aside {
  padding: 9px 18px;
  border-bottom: 1px solid var(--border);
  background: color-mix(in srgb, var(--primary) 6%, var(--paper));
  font-size: 13px;
}

.help {
  width: min(800px, 96vw);
  max-width: none;
}

.halves {
  display: flex;
  gap: 36px;
}

.halves > :last-child {
  flex: 0 0 250px;
}

h2 {
  margin: 0 0 10px;
  font: 500 22px/1.2 var(--font-serif);
  outline: none;
}

ol {
  font-size: 15px;
  line-height: 1.6;
  padding-left: 1.3em;
}

li {
  margin-bottom: 14px;
}
