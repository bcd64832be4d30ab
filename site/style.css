@import "stet/look";

@palette { color: #1f7a4d; gray: warm }

/* Each view has its own sheet beside it. This one has what they share. */
:root {
  --radius: 10px;
  --font-heading: "Iowan Old Style", "Palatino Linotype", Georgia, serif;
  --paper: light-dark(#f7f3ea, #151412);
  --required: light-dark(#1f7a4d, #5cc58f);
  --excluded: light-dark(#b8382a, #f2907f);
  --on-pick: light-dark(#fff, #151412);
  --gold: light-dark(#8a5a00, #f3c35c);
  --gold-soft: light-dark(#fdefc6, #3d3116);
  --quiet-bar: light-dark(#b9b2a3, #6b665c);
}

/* This keeps whatever has the focus from under the bar of picks. */
.floor * { scroll-margin-top: 7.5rem }

body { background: var(--paper); font-variant-numeric: tabular-nums }

.aisle-produce { --aisle: #4f9d3a }
.aisle-bakery { --aisle: #c98a2b }
.aisle-dairy { --aisle: #3d9bd6 }
.aisle-meat { --aisle: #d6504a }
.aisle-pantry { --aisle: #e8772e }
.aisle-snacks { --aisle: #d65a9f }
.aisle-drinks { --aisle: #8a63d2 }
.aisle-household { --aisle: #2ba59b }

.panel {
  display: flex;
  flex-direction: column;
  gap: 0.75rem;
  min-width: 0;
  padding: 1rem 1.125rem;
  border: 1px solid var(--border);
  border-radius: 14px;
  background: var(--card);
}

/* Such a panel takes the focus only to keep the keyboard's place, so it needs no ring. */
.panel[tabindex="-1"] { outline: none }

/* A box that scrolls has a shadow at its foot for as long as there's more below. */
.scrolls {
  overflow-y: auto;
  scrollbar-width: thin;
  background: linear-gradient(#0000, var(--card) 40%) bottom / 100% 2.5rem no-repeat local,
    linear-gradient(#0000, var(--quiet-bar)) bottom / 100% 0.875rem no-repeat,
    var(--card);
}

h2 { margin: 0; outline: none; font-size: 1.25rem }
h2 small { color: var(--muted-foreground); font: 400 0.8125rem var(--font-sans) }

.note { margin: 0; color: var(--muted-foreground); font-size: 0.8125rem }

/* What a panel says when it has nothing to show. */
.nothing { margin: 0; padding: 1rem; border-radius: 10px; background: var(--paper); text-align: center }

@media (prefers-reduced-motion: reduce) {
  * { transition: none !important; animation: none !important }
}
