ul,
ol {
  margin: 0;
  padding: 0;
  list-style: none;
}

.claim {
  margin: 0 0 6px;
  padding-bottom: 4px;
  border-bottom: 1px solid var(--border);
}

.claim p,
header {
  display: flex;
  align-items: center;
  justify-content: space-between;
}

.standing {
  color: var(--tone);
  font-size: 13px;
  font-weight: 600;
}

.export {
  width: min(760px, 96vw);
  max-width: none;
  background: var(--paper);
}

@media screen {
  .export {
    display: flex;
    flex-direction: column;
    gap: 0;
    max-height: 92dvh;
  }

  .passages {
    overflow: auto;
  }
}

@media print {
  button {
    display: none;
  }

  /* A formula is fitted to the nearest of these. */
  .passages,
  ol li > div {
    container-type: inline-size;
  }

  /* In a grid, Chromium would print what follows over a formula that's taller than a sheet. */
  ol li:has(:global(mtr:nth-child(16))) {
    display: block;
  }

  h3,
  .to-prove {
    break-inside: avoid;
    break-after: avoid;
  }
}

h2 {
  margin: 0;
  font: 500 26px/1.2 var(--font-serif);
}

.export p {
  margin: 0;
}

.passages {
  margin: 12px 0 0;
  padding-top: 14px;
  border-block: 1px solid var(--border);
}

h3 {
  margin: 0 0 10px;
  font: 600 19px/1.3 var(--font-serif);
  overflow-wrap: anywhere;
}

ol + h3 {
  margin-top: 26px;
}

.export .to-prove {
  margin: -4px 0 12px;
}

ol li {
  display: grid;
  grid-template-columns: minmax(56px, auto) minmax(0, 1fr);
  column-gap: 6px;
  align-items: baseline;
  justify-items: start;
  margin: 0 0 14px;
  break-inside: avoid;
}

ol li > div {
  width: 100%;
}

.prose {
  font-size: 16.5px;
}

.fit {
  font-size: 12.5px;
}

.objection {
  color: var(--doubt);
  font-size: 13px;
}

footer {
  display: flex;
  flex-wrap: wrap;
  justify-content: end;
  gap: 8px;
  margin-top: 14px;
}
