figure { margin: 0.5rem 0 0; --haze: light-dark(#cfe0d6, #263a3d) }
figcaption { margin-top: 0.25rem; color: var(--muted-foreground); font-size: 0.72rem }

svg {
  display: block;
  width: 100%;
  border-radius: var(--radius);
  background: linear-gradient(light-dark(#d5e8ef, #101c2b), light-dark(#faf3de, #33434a) 65%);
}

.far-hills { fill: var(--haze) }
.near-hills { fill: light-dark(#b9d0bd, #1f322f) }
.floor { fill: light-dark(#97ab70, #2e3c24) }
.ruler path { stroke: var(--muted-foreground); stroke-width: 0.6 }
.ruler text { fill: var(--muted-foreground); font-size: 10px }

/* The farther back a row is, the more it fades into the haze. */
.depth-0 { --fade: var(--haze) 52% }
.depth-1 { --fade: var(--haze) 40% }
.depth-2 { --fade: var(--haze) 27% }
.depth-3 { --fade: var(--haze) 14% }
.depth-4 { --fade: var(--haze) 0% }

.trunk, .stump path { fill: color-mix(in srgb, light-dark(#5a3d2a, #8a6648), var(--fade)) }
.stump ellipse { fill: #f3dcae }
.snag { fill: color-mix(in srgb, var(--dying), var(--fade)) }
.crown { fill: color-mix(in srgb, light-dark(#35824f, #459c64), var(--fade)) }
.shaded { fill: color-mix(in srgb, light-dark(#1b583a, #29704a), var(--fade)) }
