/* sheet.stet lets labels stick out into this padding and a panel's, so change them together. */
.chart {
  padding: 0.6rem 0.7rem 0 var(--axis-width, 2.6rem);
  color: var(--muted-foreground);
  font-size: 0.75rem;
  font-variant-numeric: tabular-nums;
  user-select: none;
}

.area { position: relative; height: var(--chart-height, 9rem) }
svg { position: absolute; inset: 0; width: 100%; height: 100% }
svg :global(*) { vector-effect: non-scaling-stroke }
svg :global(polyline) { fill: none; stroke-linejoin: round; stroke-linecap: round }

.x-tick, .y-tick, .x-tick span, .y-tick span, .pin { position: absolute; pointer-events: none }
.y-tick { left: 0; right: 0; border-top: 1px solid var(--grid) }
.y-tick span { right: calc(100% + 0.45rem); translate: 0 -50% }
.x-tick { top: 0; bottom: 0; border-left: 1px solid var(--grid) }
.x-tick span { top: calc(100% + 0.25rem); translate: -50% }
.x-title { margin: 1.45rem 0 0; text-align: center }
.pin { white-space: nowrap }
.beside { position: absolute; top: 50%; left: 50% }
