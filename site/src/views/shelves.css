.shelves { padding-inline: 0.75rem }
header { padding-inline: 0.375rem }
.aisles { display: grid; gap: 0.25rem }
.shelf { display: grid; grid-template-columns: repeat(3, minmax(0, 1fr)); gap: 2px }

.sign, .tile { border-radius: 7px; cursor: pointer; transition: background-color 0.2s; user-select: none; touch-action: manipulation }
.sign:hover, .tile:hover { box-shadow: inset 0 0 0 1.5px var(--aisle) }
.count { color: var(--muted-foreground); font-size: 0.6875rem; font-weight: 400 }

.sign {
  grid-column: 1 / -1;
  display: flex;
  align-items: center;
  gap: 0.4rem;
  padding: 0.15rem 0.5rem;
  background: color-mix(in srgb, var(--aisle) 16%, transparent);
  font-size: 0.8125rem;
  font-weight: 700;
}

.sign::before { content: ""; width: 0.5rem; height: 0.5rem; border-radius: 50%; background: var(--aisle) }
.sign .count { margin-inline-start: auto }

.tile {
  display: grid;
  grid-template-columns: auto 1fr;
  align-items: center;
  gap: 0 0.3rem;
  padding: 0.1rem 0.3rem;
  font-size: 0.75rem;
  line-height: 1.2;
  text-align: start;
  white-space: nowrap;
}

.emoji { grid-row: span 2; font-size: 1.2rem }
.absent .emoji { filter: grayscale(1); opacity: 0.5 }

.recommended { background: var(--gold-soft) }
.recommended .count::after { content: " ★"; color: var(--gold); line-height: 0 }
.required { background: var(--required) }
.excluded { background: var(--excluded) }
.required, .excluded, .required .count, .excluded .count { color: var(--on-pick) }
.excluded .name { text-decoration: line-through }

@media screen and (width > 56rem) {
  .shelves { position: sticky; top: 4.75rem; max-height: calc(100dvh - 5.5rem) }
}

/* On a phone the shelves slide sideways, so that the answers stay close below them. */
@media (width <= 56rem) {
  .aisles { grid-auto-flow: column; grid-auto-columns: 18.75rem; overflow-x: auto; scroll-snap-type: x proximity }
  .shelf { scroll-snap-align: start }
  .sign, .tile { padding-block: 0.45rem }
}

@media (forced-colors: active) {
  .required { forced-color-adjust: none; outline-color: CanvasText; background: Highlight }
  .required, .required .count { color: HighlightText }
  /* The margin makes up for the thicker border, so that nothing moves. */
  .excluded { margin: -1px; border: 2px dashed }
}
