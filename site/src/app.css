.app {
  display: flex;
  flex-direction: column;
  height: 100dvh;
  background: var(--desk);
}

main {
  flex: 1;
  min-height: 0;
}

/* A printed export only covers the page, whose words would show at its edge and be in a PDF's text. */
@media print {
  .app:has(:global(.export)) > :global(:not(dialog)) {
    visibility: hidden;
  }
}
