.today-fields { display: grid; grid-template-columns: repeat(3, auto); align-items: end; gap: 0.5rem; margin-top: 0.4rem }
.today-fields label { font-size: 0.8rem; white-space: nowrap }
.today-fields input { width: 0; min-width: 100% }

/* An answer changes as a field is left. If its height did too, that click would miss its target. */
.answer { display: grid; align-content: center; min-height: 3lh; margin-top: 0.5rem; font-size: 0.78rem; line-height: 1.3 }
.answer p { margin: 0; line-height: inherit }
.note { color: var(--muted-foreground) }
.living strong { display: block; font-size: 1rem }
.overcount { padding-left: 0.45rem; border-left: 3px solid var(--slender) }
.complaint { color: var(--dying) }
