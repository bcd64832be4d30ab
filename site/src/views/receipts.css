header { display: grid; grid-template-columns: 1fr auto auto; align-items: center; gap: 0.25rem }

.counter { flex: 1 1 20rem; padding: 1.25rem; overflow-y: auto; border-radius: 10px; background: var(--paper); contain: size; scrollbar-width: thin }

.receipt {
  max-width: 15rem;
  margin-inline: auto;
  padding: 1.25rem 0.875rem;
  background: light-dark(#fff, #2d2b27);
  font: 0.8125rem / 1.55 ui-monospace, Menlo, Consolas, monospace;
  text-transform: uppercase;
  rotate: -1deg;
  /* These are the torn edges. */
  mask: conic-gradient(from 135deg at top, #000 90deg, #0000 0) top / 10px 51% repeat-x,
    conic-gradient(from -45deg at bottom, #000 90deg, #0000 0) bottom / 10px 51% repeat-x;
}

h3, .time { margin: 0; font: inherit; text-align: center }
h3 { font-weight: 700; letter-spacing: 0.12em }
ul { margin: 0.5rem 0; padding: 0.5rem 0; border-block: 1px dashed var(--quiet-bar); list-style: none }
li, .total { display: flex; justify-content: space-between; margin: 0 }
li, .total, .note span { padding-inline: 0.25rem }
.picked { background: var(--success-soft); color: var(--success) }
.companion { background: var(--gold-soft); color: var(--gold) }

@media (forced-colors: active) {
  .picked { forced-color-adjust: none; background: Highlight; color: HighlightText }
}
