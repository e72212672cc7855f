.y-title { margin: 0; color: var(--muted-foreground); font-size: 0.75rem }

.crowded-zone { fill: var(--dying); opacity: 0.09 }
.crowding-line { stroke: var(--dying); stroke-width: 1.25; opacity: 0.8 }
.plan-line { stroke-width: 3 }
.slender-stretch { stroke: var(--slender); stroke-width: 14; opacity: 0.6 }
.crowded-stretch { stroke: var(--dying); stroke-width: 3.5 }
.heavy-line { stroke: var(--heavy); stroke-width: 5 }
.too-close-line { stroke: var(--too-close); stroke-width: 4.5; stroke-dasharray: 0 7 }

.zone-name { display: grid; translate: -100%; color: var(--dying); text-align: right }
.zone-name strong { font: italic 600 1.1rem var(--font-heading) }

.decade {
  width: 7px;
  height: 7px;
  translate: -50% -50%;
  border: 1.5px solid var(--foreground);
  border-radius: 50%;
  background: var(--card);
}

/* decades.stet copies the size of this label, so change them together. */
.decade span { position: absolute; top: 0.55rem; right: -0.5rem; font-size: 0.68rem }

/* labels.stet copies the sizes of this dot and its label, so change them together. */
.today {
  width: 1.15rem;
  height: 1.15rem;
  translate: -50% -50%;
  border: 2px solid var(--today);
  border-radius: 50%;
}

.today-label {
  padding: 0 0.4rem;
  border-radius: 1rem;
  background: var(--today);
  color: var(--card);
  font-size: 0.72rem;
  font-weight: 600;
  line-height: 1.1rem;
}

#sawtooth { outline: none }
#sawtooth-keys { margin: 0.4rem 0 0; font-size: 0.75rem }
.grip { stroke: transparent; stroke-width: 26; cursor: copy }

.offer {
  width: 1rem;
  height: 1rem;
  translate: -50% -50%;
  border: 2px dashed var(--standing);
  border-radius: 50%;
  background: var(--card);
}

.offer span {
  position: absolute;
  bottom: 1.2rem;
  left: 50%;
  padding: 0.1rem 0.45rem;
  translate: -50%;
  border-radius: 1rem;
  background: var(--foreground);
  color: var(--card);
}
