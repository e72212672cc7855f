/* The button is larger than the knob that it shows, so that a finger can find it.
   labels.stet copies its size, so change them together. */
.handle {
  position: absolute;
  width: 2rem;
  height: 2rem;
  min-height: 0;
  padding: 0;
  translate: -50% -50%;
  border-radius: 50%;
  background: none;
  cursor: grab;
  touch-action: none;
}

.handle::before {
  content: "";
  position: absolute;
  inset: var(--knob-inset, 0.45rem);
  border: 2px solid var(--card);
  border-radius: var(--knob-radius, 50%);
  background: var(--knob, var(--standing));
  box-shadow: 0 0 0 1.5px var(--knob, var(--standing)), 0 2px 5px #0005;
  transition: scale 0.12s;
}

.handle:focus { z-index: 1 }
.handle.pointed { z-index: 2 }
.pointed::before { scale: 1.25 }
.handle:active { cursor: grabbing }
