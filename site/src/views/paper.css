article {
  --picked: light-dark(#cfe0f7, #2f466b);
  max-width: 46em;
  margin: 0 auto;
  --gutter: 52px;
  --number-gap: 14px;
  padding: 2.2em 0 8em;
  font: 17px/30px var(--font-serif);
  overflow-wrap: anywhere;
}

h1 {
  margin: 0 1em 0.7em;
  font-size: 1.85em;
  font-weight: 500;
  text-align: center;
}

h2 {
  margin: 1.4em 1em 0.5em var(--gutter);
  font-size: 1.25em;
}

p {
  position: relative;
  margin: 0 0 0.75em;
  padding: 0 calc(var(--gutter) * 0.65) 0 var(--gutter);
}

/* This hides whatever sticks out of a paragraph, so one with a wide formula has to scroll. */
.long p {
  overflow: auto hidden;
  content-visibility: auto;
  contain-intrinsic-block-size: auto 120px;
}

p::before {
  content: attr(data-number);
  position: absolute;
  top: 9px;
  right: calc(100% - var(--gutter) + var(--number-gap));
  color: var(--muted-foreground);
  font: 11px/1 var(--font-sans);
  white-space: nowrap;
}

mark {
  --shade: transparent;
  padding: 0.14em 0;
  border-bottom: 1.5px solid color-mix(in srgb, var(--tone) 45%, transparent);
  background: var(--shade);
  color: inherit;
}

mark[data-tone="unchecked"] {
  border-bottom-style: dashed;
}

/* Only trouble is shaded, so that it stands out from across the room. */
mark:is([data-tone="doubted"], [data-tone="shaded"], [data-tone="circular"]) {
  --shade: var(--wash);
}

mark,
.sentence {
  cursor: pointer;
}

.sentence:hover,
mark:hover {
  background: var(--wash, color-mix(in srgb, var(--primary) 7%, transparent));
}

mark.selected {
  --shade: var(--wash);
  border-bottom: 2.5px solid var(--tone);
}

.tracing p {
  color: color-mix(in srgb, var(--foreground) 58%, var(--paper));
}

.tracing mark:not([data-tone="aside"]) {
  color: var(--foreground);
  animation: soak 400ms backwards;
}

@keyframes soak {
  from {
    background: transparent;
  }
}

/* The tags of what the selected passage uses are ringed. */
mark.used .opening button {
  box-shadow: 0 0 0 1px var(--paper), 0 0 0 3px var(--primary);
}

.linking {
  user-select: none;
}

.linking mark {
  cursor: copy;
}

.linking :is(.sentence, mark.selected) {
  cursor: not-allowed;
}

/* The shadow covers the space to the next word. */
.picked {
  --shade: var(--picked);
  background: var(--picked);
  box-shadow: 0.27em 0 var(--picked);
}

::selection {
  background: var(--picked);
}

.word :global(math[display="block"]) {
  border-radius: 4px;
  background: var(--shade);
}

/* A tag stays with its first word, and a formula with its comma. */
.unbroken {
  white-space: nowrap;
}

.opening {
  display: inline-flex;
  align-items: center;
  gap: 3px;
  margin-right: 3px;
  vertical-align: 1px;
  user-select: none;
}

.opening button {
  display: flex;
  border-radius: 99px;
}

.supposing {
  padding: 0 5px;
  border: 1px dashed;
  border-radius: 99px;
  color: var(--supposed);
  font: 600 11px/16px var(--font-sans);
  white-space: nowrap;
}

@media (max-width: 600px) {
  article {
    --gutter: 32px;
    --number-gap: 7px;
    padding: 1.4em 0 10em;
    font-size: 16px;
  }

  h1 {
    font-size: 1.5em;
  }
}
