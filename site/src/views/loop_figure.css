figure {
  position: relative;
  margin: 8px 0 14px;
  padding: 20px 0 16px 30px;
}

/* The track is a rounded box, whose right side runs down behind the passages. */
figure::before {
  content: "";
  position: absolute;
  inset: 0 auto 0 8px;
  width: 64px;
  border: 2px solid var(--loop);
  border-radius: 20px;
}

/* These are arrowheads: one going up the way back, and one going down into each passage. */
figure::after,
li::before {
  content: "";
  position: absolute;
  width: 12px;
  height: 9px;
  background: var(--loop);
}

figure::after {
  top: 50%;
  left: 3px;
  clip-path: polygon(50% 0, 100% 100%, 0 100%);
}

li::before {
  top: -9px;
  left: 35px;
  clip-path: polygon(0 0, 100% 0, 50% 100%);
}

ol {
  margin: 0;
  padding: 0;
  list-style: none;
}

li {
  position: relative;
  margin: 0;
}

li button {
  display: block;
  width: 100%;
  padding: 6px 10px;
  overflow: auto hidden;
  border: 1px solid color-mix(in srgb, var(--loop) 45%, transparent);
  border-radius: 8px;
  background: var(--paper);
  text-align: left;
  white-space: normal;
}

.prose {
  margin-left: 6px;
  font-size: 14.5px;
}

small {
  display: block;
  padding: 2px 0 4px 54px;
  color: var(--loop);
  font-style: italic;
}
