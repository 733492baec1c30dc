.app {
  display: flex;
  flex-direction: column;
  height: 100dvh;
  background: var(--desk);
}

main {
  flex: 1;
  min-height: 0;
}

.draft-pane {
  position: relative;
  height: 100%;
  background: var(--paper);
}

.sheet {
  height: 100%;
  overflow: auto;
  scroll-padding: 15vh 0 25vh;
}
