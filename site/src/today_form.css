.today-fields { display: grid; grid-template-columns: repeat(3, auto); align-items: end; gap: 0.5rem; margin-top: 0.4rem }
.today-fields label { font-size: 0.8rem; white-space: nowrap }
.today-fields input { width: 0; min-width: 100% }

.note { color: var(--muted-foreground) }
.living strong { display: block; font-size: 1rem }
.overcount { padding-left: 0.45rem; border-left: 3px solid var(--slender) }
