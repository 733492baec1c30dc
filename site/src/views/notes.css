/* Five tabs have to fit a narrow pane. */
.topics:has(> :nth-child(5)) {
  flex-wrap: wrap;
  justify-content: space-between;
  gap: 0 6px;
  font-size: 12.5px;
}
