.plot-fields { display: grid; grid-template-columns: repeat(3, minmax(0, 1fr)); gap: 0.5rem }
.plot-fields label { font-size: 0.8rem }
.plot-fields input { width: 100%; min-width: 0 }
.complaint, .planted { margin: 0.5rem 0 0; font-size: 0.82rem }
.complaint { color: var(--dying) }
