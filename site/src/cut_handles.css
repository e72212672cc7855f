.done { --knob: var(--done); --knob-inset: 0.56rem }
.too-close { --knob: var(--too-close) }
.heavy { --knob: var(--heavy) }
.harvest { --knob: var(--felled); --knob-radius: 4px; cursor: ew-resize }

/* labels.stet copies the sizes of the tags, so change them together. */
.tag {
  padding: 0 0.4rem;
  border: 1px solid var(--knob, var(--standing));
  border-radius: 1rem;
  background: var(--card);
  color: var(--foreground);
  font-size: 0.72rem;
  line-height: 1.6;
  white-space: nowrap;
}

.left-out { display: none }
:is(.pointed, :focus) > .left-out { display: block }
.done .tag { border-style: dashed; color: var(--done) }
.heavy .tag { background: var(--heavy); color: var(--card) }

/* The later of two close cuts is ringed. A heavy one is filled in, so a cut can be seen to be both. */
.too-close::before { outline: 2.5px solid var(--too-close); outline-offset: 3px }
.too-close .tag { outline: 3px solid var(--too-close); outline-offset: -2px }
