.docked {
  position: relative;
  height: 100%;
}

.sheet {
  height: 100%;
  overflow: auto;
  background: var(--paper);
  scroll-padding: 10% 0 35%;
}

.stacked {
  display: flex;
  flex-direction: column;
  height: 100%;
}

.sides {
  flex: none;
  justify-content: space-around;
}

.stacked .docked {
  flex: 1;
  min-height: 0;
}

.layer {
  position: absolute;
  inset: 0;
}

.hidden {
  visibility: hidden;
}

.under {
  z-index: 1;
  height: 52%;
  border-top: 1px solid var(--border);
  box-shadow: 0 -6px 18px rgb(40 30 10 / 0.14);
}
