.strip { display: flex; flex: none; gap: 1px; height: 0.75rem; overflow: hidden; border-radius: 2px }
.strip span, .fill { background: var(--quiet-bar); transition: flex-grow 0.45s, width 0.45s, background-color 0.2s }
.strip .current, [aria-current] .fill { min-width: 2px; background: var(--required) }

.bars { flex: 1; display: flex; flex-direction: column; max-height: 21rem; margin-inline: -0.5rem; scroll-padding-block: 5rem }
.hint { margin: auto; padding: 0.5rem 1.5rem 0; text-align: center }

.overlap {
  flex: 1 0 auto;
  max-height: 4.5rem;
  display: grid;
  grid-template-rows: auto 1fr;
  grid-template-columns: auto minmax(0, 1fr) 3rem;
  align-items: center;
  gap: 0 0.5rem;
  padding: 0.3rem 0.5rem;
  border-radius: 8px;
  outline-offset: -2px;
  font-size: 0.8125rem;
  line-height: 1.25;
  text-align: start;
  white-space: normal;
  cursor: pointer;
}

.overlap:hover { background: var(--secondary) }

/* The highlighted bar sticks to the edge of the box, whose scroll padding keeps the focus clear of it. */
.overlap[aria-current] { position: sticky; inset-block: 0; z-index: 1; background: linear-gradient(var(--selected) 0 0), var(--card) }

.matrix { grid-row: span 2; display: flex; font-size: 1rem }
.matrix span { width: 1.35rem; text-align: center }
.count, .share { text-align: end }
.share { color: var(--muted-foreground); font-size: 0.6875rem }

.fill { min-width: 2px; height: 65%; border-radius: 0 3px 3px 0 }
.cut { mask: linear-gradient(115deg, #000 84%, #0000 0 85.5%, #000 0 86.5%, #0000 0 88%, #000 0) }

.total { display: flex; justify-content: space-between; margin: auto 0 0; padding-top: 0.5rem; border-top: 1px solid var(--border) }

@media (forced-colors: active) {
  .strip span { outline: 1px solid CanvasText; outline-offset: -1px }
  .strip .current { outline: 0; background: Highlight }
  .fill { background: CanvasText }
  .overlap[aria-current] { forced-color-adjust: none; outline-color: HighlightText; background: linear-gradient(Highlight 0 0), Canvas; color: HighlightText }
  [aria-current] .fill { background: HighlightText }
  [aria-current] .share { color: inherit }
}
