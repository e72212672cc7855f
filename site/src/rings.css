.logs { display: grid; grid-template-columns: 1fr 1fr; padding-top: 0.7rem; border-top: 1px solid var(--grid) }
figure { display: grid; justify-items: center; gap: 0.3rem; margin: 0 }
figcaption { color: var(--muted-foreground); font-size: 0.72rem; text-align: center }
strong { color: var(--foreground); white-space: nowrap }
svg { width: 6rem }

.bark { fill: #f3dcae; stroke: #6b4630; stroke-width: 3 }

/* The rings' tints add up toward the middle, as a cedar's red heartwood does. */
.ring { fill: #b5532a14; stroke: #a26d3f; stroke-width: 0.7 }
