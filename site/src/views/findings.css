header { display: flex; flex-wrap: wrap; align-items: baseline; justify-content: space-between; column-gap: 1rem }

.finds { display: grid; grid-template-columns: repeat(5, minmax(10.5rem, 1fr)); gap: 0.5rem; overflow-x: auto; scrollbar-width: thin }
.find, .nothing { min-height: 5.75rem }

.find {
  display: grid;
  grid-template-columns: 1fr auto;
  align-items: center;
  gap: 0;
  padding: 0.5rem 0.75rem;
  border-radius: 10px;
  outline-offset: -2px;
  background: var(--gold-soft);
  line-height: 1.3;
  text-align: start;
  cursor: pointer;
}

.companion { display: grid; grid-template-rows: 1fr; gap: 0.25rem }
.companion :global(.add-to-plan) { outline-offset: -2px }

.find:hover { box-shadow: inset 0 0 0 1.5px var(--gold) }
.emoji { font-size: 1.75rem; white-space: nowrap }
.lift { color: var(--gold); font-size: 1.5rem; font-weight: 700; letter-spacing: -0.02em }
.name, .detail { grid-column: 1 / -1 }
.detail { color: var(--muted-foreground); font-size: 0.75rem }

.nothing { display: grid; place-items: center }
