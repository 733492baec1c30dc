.map {
  display: flex;
  flex-direction: column;
  height: 100%;
}

header {
  display: flex;
  align-items: baseline;
  gap: 10px;
  padding: 14px 14px 4px;
}

h2 {
  margin: 0;
  font: 600 14px/1.5 var(--font-sans);
}

.frame,
.empty {
  flex: 1;
  min-height: 0;
}

.link {
  fill: none;
  stroke: color-mix(in srgb, var(--muted-foreground) 50%, var(--desk));
  stroke-width: 1.1;
}

.link.near {
  stroke: var(--primary-text);
  stroke-width: 2;
}

.link.carries-doubt {
  stroke: light-dark(#dd7426, #e0904a);
  stroke-width: 2.2;
}

.link.in-loop {
  stroke: var(--loop);
  stroke-width: 1.8;
}

marker {
  fill: var(--loop);
}

.node {
  cursor: pointer;
  outline: none;
}

rect {
  fill: var(--fill);
  stroke: color-mix(in srgb, var(--tone) 75%, var(--desk));
  stroke-width: 1;
}

text {
  fill: var(--ink);
  font: 600 11.5px var(--font-sans);
  text-anchor: middle;
}

[data-kind="assertion"] rect {
  stroke-width: 1.8;
}

[data-kind="temporary"] rect {
  stroke-dasharray: 3 2;
}

[data-kind="citation"] text {
  font-style: italic;
}

.node[data-tone="aside"] {
  --ink: color-mix(in srgb, var(--muted-foreground) 70%, var(--desk));
  --tone: var(--border);
  --fill: var(--desk);
}

.node:hover rect,
.node.selected rect {
  stroke: var(--primary-text);
  stroke-width: 2.6;
}

.tracing .node:not([data-tone="aside"]) rect,
.tracing .carries-doubt {
  animation: soak 400ms backwards;
}

@keyframes soak {
  from {
    fill-opacity: 0;
    stroke: var(--border);
  }
}

.legend {
  display: grid;
  grid-template-columns: repeat(auto-fit, minmax(128px, 1fr));
  gap: 4px;
  margin: 0;
  padding: 10px 14px 12px;
  border-top: 1px solid var(--border);
  font-size: 12.5px;
  list-style: none;
}

.legend li {
  margin: 0;
  white-space: nowrap;
}

.legend b {
  display: inline-block;
  min-width: 26px;
  margin-right: 2px;
  padding: 0 4px;
  border: 1px solid color-mix(in srgb, var(--tone) 55%, transparent);
  border-radius: 99px;
  background: var(--fill);
  color: var(--ink);
  font-size: 11px;
  text-align: center;
}

.node.earlier text {
  font-style: italic;
}
