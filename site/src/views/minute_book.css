.day p {
  margin-bottom: 6px;
  line-height: 1.7;
}
