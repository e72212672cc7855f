.meters {
  position: absolute;
  bottom: 1.45rem;
  left: 35%;
  translate: -50%;
  color: var(--foreground);
  font-size: 0.7rem;
  font-weight: 600;
  white-space: nowrap;
  pointer-events: none;
}

.grounds { display: flex; align-items: center; justify-content: space-between; margin-top: 0.5rem; font-size: 0.8rem }
