/* Stripes, with a half circle cut around the foot of each. */
.awning {
  height: 24px;
  background: repeating-linear-gradient(90deg, #1f7a4d 0 32px, #e9dfc6 32px 64px);
  mask: linear-gradient(#000 0 0) top / 100% 10px no-repeat,
    radial-gradient(16px 14px at 50% 0, #000 96%, #0000) 0 10px / 32px 14px repeat-x;
}

.page {
  display: flex;
  flex-direction: column;
  gap: 0.75rem;
  max-width: 96rem;
  margin-inline: auto;
  padding: 0.75rem clamp(0.5rem, 2vw, 1.5rem) 3rem;
}

.masthead { display: flex; flex-wrap: wrap; align-items: center; justify-content: space-between; gap: 0.25rem 1rem }
.masthead h1 { margin: 0; font-size: 2rem }

.floor { display: grid; grid-template-columns: 21.5rem minmax(0, 1fr); align-items: start; gap: 0.75rem }
main { display: flex; flex-direction: column; gap: 0.75rem; container-type: inline-size }
.panels, .side-by-side { display: grid; grid-template-columns: minmax(0, 1fr); gap: 0.75rem }

@container (width > 42rem) {
  .side-by-side { grid-template-columns: minmax(0, 3fr); grid-auto-columns: minmax(0, 2fr); grid-auto-flow: column }

  /* A lone overlap bar would leave a panel beside the receipts empty, so it goes under the charts. */
  .first-screen { grid-template: "map charts" "receipts charts" 1fr "receipts overlaps" / minmax(0, 3fr) minmax(0, 2fr) }
  .first-screen .side-by-side { display: contents }
  .first-screen :global(.charts) { grid-area: charts }
  .first-screen :global(#overlaps) { grid-area: overlaps }
  .first-screen :global(#receipts) { grid-area: receipts }
}

@media (width <= 56rem) {
  .floor { grid-template-columns: minmax(0, 1fr) }
}
