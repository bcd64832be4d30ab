.pick-bar {
  position: sticky;
  top: 0.5rem;
  z-index: 10;
  display: grid;
  grid-template-columns: minmax(15.5rem, auto) minmax(0, 1fr) auto auto;
  align-items: center;
  gap: 0.25rem 0.5rem;
  padding: 0.5rem 0.625rem;
  border: 1px solid var(--border);
  border-radius: 14px;
  outline: none;
  background: var(--card);
  box-shadow: 0 -0.5rem 0 2px var(--paper), 0 6px 16px -8px #0003;
}

.matching { margin: 0 0 0 0.5rem; color: var(--muted-foreground); white-space: nowrap }
.matching strong { color: var(--foreground); font-size: 1.5rem; letter-spacing: -0.02em }

/* The chips stay on one line. A second would move the shelves between two clicks on a product. */
.field :global(.multi-select) { flex-wrap: nowrap; min-height: 2.625rem; overflow-x: auto; scrollbar-width: thin }
.field :global(input) { min-width: 9rem; text-overflow: ellipsis }
.field :global(.chip) { flex: none; border-radius: 1rem; background: var(--required); color: var(--on-pick) }
.field :global(.chip:has(.excluded)) { background: var(--excluded) }
.field :global(.chip button) { border-radius: 50%; color: inherit }
.field :global(.chip button:hover) { background: #0003 }
.flip { display: grid; place-items: center; width: 1.5rem; height: 1.5rem; cursor: pointer }

@media (width <= 56rem) {
  .pick-bar { grid-template-columns: minmax(0, 1fr) auto }
  .matching { font-size: 0.75rem }
  .field { grid-area: 2 / 1 }
}

@media (forced-colors: active) {
  .field :global(.chip) { border: 1px solid }
  .field :global(.chip:has(.excluded)) { border-style: dashed }
}
