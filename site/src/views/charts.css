.charts { justify-content: space-between }
figure { display: flex; flex-direction: column; gap: 0.25rem; margin: 0 }
figure:has(.upright) { flex: 1 }
figcaption { display: flex; flex-wrap: wrap; align-items: baseline; justify-content: space-between; column-gap: 0.5rem; margin: 0; color: inherit }

.track { position: relative }
.usual, .fill { position: absolute; transition: height 0.45s, width 0.45s }
.usual { background: color-mix(in srgb, var(--quiet-bar) 45%, transparent) }
.fill { background: var(--required) }
.bar:hover .fill { filter: brightness(1.2) }

.upright { flex: 1; display: flex; gap: 2px; min-height: 7rem; padding-top: 1rem }
.upright .bar { flex: 1; display: grid; grid-template: 1fr 1.1rem / minmax(0, 1fr); min-width: 0 }
.upright .usual { inset: auto 0 0; border-radius: 3px 3px 0 0 }
.upright .fill { inset: auto 22% 0; border-radius: 3px 3px 0 0 }
.tick { place-self: end center; color: var(--muted-foreground); font-size: 0.6875rem; white-space: nowrap }
.peak { position: absolute; bottom: 100%; left: 50%; translate: -50%; font-size: 0.6875rem; font-weight: 700 }

.sideways { display: grid; gap: 3px; font-size: 0.8125rem }
.sideways .bar { display: grid; grid-template-columns: 5.25rem 1fr 3.25rem }
.sideways .usual { inset: 0 auto 0 0; border-radius: 0 3px 3px 0 }
.sideways .fill { inset: 22% auto 22% 0; border-radius: 0 3px 3px 0 }
.share { text-align: end }

.legend { display: flex; align-items: center; gap: 0.35rem; font-size: 0.75rem }
.key { position: static; flex: none; width: 0.7rem; height: 0.7rem; border-radius: 3px }
.key.usual { margin-inline-start: 0.6rem }

@media (forced-colors: active) {
  .usual { border: 1px solid CanvasText }
  .fill { background: Highlight }
}
