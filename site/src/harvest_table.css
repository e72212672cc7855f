input { width: 4.6rem; height: 1.9rem; min-height: 0; padding-block: 0; text-align: right }
.cut-name { white-space: normal }
.total { margin: 0.6rem 0 0; text-align: right }

.heavy-badge, .too-close-badge, .done-badge {
  padding: 0.05rem 0.45rem;
  border-radius: 1rem;
  background: var(--heavy);
  color: var(--card);
  font-size: 0.72rem;
}

.too-close-badge { background: var(--too-close); color: black; white-space: nowrap }
.done-badge { background: var(--done) }
