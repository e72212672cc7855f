.timelines { display: grid; grid-template-columns: 1fr 1fr; gap: 0.8rem 1.5rem; --chart-height: 7.5rem; --axis-width: 3rem }
figure { min-width: 0; margin: 0 }
figcaption { color: var(--muted-foreground); font-size: 0.82rem; font-variant-numeric: tabular-nums }
figcaption strong { margin-right: 0.3rem; color: var(--foreground) }

.scrubber { cursor: col-resize; touch-action: pan-y }
#timeline-crowding { --tone: var(--dying); --wash: 0.1 }
#timeline-slenderness { --tone: var(--slender); --wash: 0.25 }
.over { fill: var(--tone); opacity: var(--wash) }
.limit { stroke: var(--tone); stroke-width: 1.5 }
.today { position: absolute; inset-block: 0; border-left: 1.5px solid var(--today); pointer-events: none }

.today span { position: absolute; top: -0.4rem; translate: -50%; background: var(--card); color: var(--today); font-size: 0.68rem; font-weight: 600; line-height: 1.1 }

/* Here the charts share their row with the foot of the forms, and fill it. */
@media (width >= 76rem) {
  .timelines { --chart-height: 13rem }
}

@media (width < 44rem) {
  .timelines { grid-template-columns: 1fr }
}
