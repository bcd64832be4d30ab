/* No height here depends on a status or a figure, or the controls would move between two taps. That
   goes for what's below them too, since a page that's scrolled to its foot slides as it shortens. */
header { display: flex; align-items: center; justify-content: space-between; gap: 1rem }

.totals { margin: 0; color: var(--muted-foreground) }
.totals strong { color: var(--foreground); font-size: 1.25rem; white-space: nowrap }

ol { margin: 0; padding: 0; list-style: none }

.promotion {
  display: grid;
  grid-template-columns: minmax(0, 1fr) 8.5ch auto;
  align-items: center;
  gap: 0.5rem 0.75rem;
  margin: 0;
  padding-block: 0.75rem;
  border-top: 1px solid var(--border);
}

h3 { margin: 0; font: 700 1rem var(--font-sans) }
.evidence { grid-area: 2 / 1 / auto / -1; display: flex; flex-wrap: wrap; align-items: center; gap: 0.25rem 0.75rem; margin: 0 }
.overruled { outline: 1px dashed }
.lift { color: var(--gold) }
.cost { text-align: end }
.seen, .held .cost { color: var(--muted-foreground) }

.terms, .run-anyway { grid-column: 1 / -1; display: flex; flex-wrap: wrap; align-items: center; gap: 0.25rem 0.5rem }
select { width: auto }
.stores { display: flex; flex-wrap: wrap }
label { display: flex; align-items: center; gap: 0.375rem; min-height: 2.25rem; padding-inline: 0.25rem 0.625rem; font-weight: 400; white-space: nowrap }

.switch { flex: none; width: 8.125rem; min-height: 2.25rem }
.run-anyway p { flex: 1 1 8rem; margin: 0; font-size: 0.8125rem; line-height: 1.25 }
.room-for-note { visibility: hidden }

/* Lines break wherever the longest words and figures would need them to. */
@container (width < 22rem) {
  .plan-cost { display: block }
}

@container (width < 36rem) {
  .totals span { display: block }
}

@container (width < 30rem) {
  .reason, .strength { order: 1; flex-basis: 100% }
}

@container (width > 53rem) {
  .promotion { grid-template-columns: 15rem minmax(0, 1fr) 8.5ch auto }
  .evidence { grid-area: auto }
}
