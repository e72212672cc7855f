.slider { display: grid; grid-template-columns: 1fr auto; margin-top: 0.7rem; font-size: 0.82rem }
label { font-size: inherit }
.reading { color: var(--primary-text); font-weight: 600; font-variant-numeric: tabular-nums }
input, small { grid-column: 1 / -1 }
input { width: 100%; height: 1.5rem; min-height: 0; margin: 0 }
small { color: var(--muted-foreground); font-size: 0.75rem }
button { margin-top: 0.8rem }
