/* Five tabs have to fit a narrow pane. */
.crowded {
  flex-wrap: wrap;
  justify-content: space-between;
  gap: 0 6px;
}

.crowded :global([role="tab"]) {
  gap: 3px;
  font-size: 12.5px;
}
