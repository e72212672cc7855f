/* An answer changes as a field is left. If its height did too, that click would miss its target. */
.answer { display: grid; align-content: center; min-height: 3lh; margin-top: 0.5rem; font-size: 0.78rem; line-height: 1.3 }
.answer :global(p) { margin: 0; line-height: inherit }
.complaint { color: var(--dying) }
