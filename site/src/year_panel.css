h2 { font-variant-numeric: lining-nums tabular-nums }

.halves { display: grid; grid-template-columns: repeat(auto-fit, minmax(15rem, 1fr)); align-items: center; gap: 0 1.5rem }

/* It lies over the picture, so that it doesn't move the slider that brings it. */
.scene { position: relative }

.moment {
  position: absolute;
  top: 0.9rem;
  right: 0.4rem;
  padding: 0.1rem 0.6rem;
  border-radius: 1rem;
  background: var(--foreground);
  color: var(--card);
  font-size: 0.78rem;
}

.player { display: flex; align-items: center; gap: 0.7rem; margin: 0.6rem 0 0.8rem }
.player input { flex: 1; min-width: 0 }

.standing { --tone: var(--standing) }
.felled { --tone: var(--felled) }
.dead { --tone: var(--dying) }

.tally-bar { display: flex; height: 0.55rem; overflow: hidden; border-radius: 1rem }
.tally-bar span { background: var(--tone) }

.tally {
  display: flex;
  flex-wrap: wrap;
  align-items: baseline;
  justify-content: space-between;
  margin: 0.4rem 0 0.6rem;
  color: var(--muted-foreground);
  font-variant-numeric: tabular-nums;
}

.tally span { min-width: 3.1rem; font-size: 0.75rem; text-align: center }
.tally b { display: block; color: color-mix(in srgb, var(--tone, var(--foreground)) 75%, var(--foreground)); font-size: 1rem }

.measures { display: grid; grid-template-columns: auto 1fr; gap: 0; margin: 0; font-size: 0.82rem }
.measures > * { margin: 0; padding: 0.25rem 0; border-top: 1px solid var(--grid); font-size: inherit }
.measures dt { color: var(--muted-foreground) }
.measures dd { font-variant-numeric: tabular-nums; text-align: right }
