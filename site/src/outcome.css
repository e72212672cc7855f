.figures { display: grid; grid-area: figures; grid-template-columns: repeat(4, minmax(0, 1fr)); gap: var(--gutter); margin: 0 }
.figures > div { padding: 0.55rem 0.9rem 0.6rem }
dt, dd { margin: 0 }
dt { color: var(--foreground); font-size: 0.8rem; font-weight: 600 }
.amount { white-space: nowrap; font: 600 clamp(1.2rem, 1.9vw, 1.6rem) / 1.25 var(--font-heading); font-variant-numeric: lining-nums tabular-nums }
.compared { color: var(--muted-foreground); font-size: 0.75rem }
.compared span { white-space: nowrap }

.checks { display: grid; grid-template-columns: repeat(2, 1fr); gap: 0.4rem; margin: 0.7rem 0 0; padding: 0; font-size: 0.78rem }
.checks p { margin: 0; line-height: 1.35 }
.checks strong { display: block; font-size: 0.82rem }
.checks :global(svg) { flex: none; margin-top: 0.1rem; color: color-mix(in srgb, var(--tone) 80%, var(--foreground)) }

li {
  --tone: var(--standing);
  display: flex;
  gap: 0.4rem;
  min-height: 4.4rem;
  margin: 0;
  padding: 0.5rem 0.6rem;
  border-radius: var(--radius);
  background: color-mix(in srgb, var(--tone) 13%, transparent);
}

.heavy { --tone: var(--heavy) }
.too-close { --tone: var(--too-close) }
.crowded { --tone: var(--dying) }
.slender { --tone: var(--slender) }

/* There's room for a second line, so that a longer number doesn't push the chart down. */
@media (width < 76rem) {
  .compared { min-height: 2lh; line-height: 1.2 }
}

@media (width < 44rem) {
  .figures { grid-template-columns: repeat(2, minmax(0, 1fr)) }
  .checks { grid-template-columns: 1fr }
  li { min-height: 0 }
}
