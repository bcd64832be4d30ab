small { display: inline-block; min-width: 3.25rem; color: var(--muted-foreground) }

.outcome { display: inline-flex; align-items: center; gap: 0.25rem 0.5rem }
.outcome :global(.add-to-plan) { margin-block: -0.4rem }
.verdict { padding: 0.15rem 0.55rem; border-radius: 1rem; background: var(--secondary); color: var(--muted-foreground); font-size: 0.75rem; white-space: nowrap }
.verdict.recommended { background: var(--gold-soft); color: var(--gold); font-weight: 700 }
.verdict.less_often { background: var(--destructive-soft); color: var(--destructive) }

.pick-buttons { display: inline-flex; margin-block: -0.4rem; vertical-align: middle }
.pick-buttons button { margin: 0 }

@container (width <= 42rem) {
  .outcome { flex-wrap: wrap }
  .outcome :global(.add-to-plan) { margin-block: 0 }
}

@media (width <= 30rem) {
  .verdict { padding-inline: 0.3rem; font-size: 0.6875rem }
}
