section { gap: 0.25rem }

.map { position: relative; width: min(100%, 34rem); aspect-ratio: 1; margin: auto; container-type: inline-size }
svg { position: absolute; inset: 0; width: 100%; height: 100% }

@keyframes appear { from { opacity: 0 } }
.thread, .ring, .hub, .aisle { animation: appear 0.5s }

.aisle { fill: color-mix(in srgb, var(--aisle) 70%, var(--foreground)); font-size: 2.3px; font-weight: 700; letter-spacing: 0.2px; text-anchor: middle; dominant-baseline: central }
.thread { fill: none; stroke: var(--aisle); opacity: 0.65; transition: opacity 0.2s }
.thread.faded { opacity: 0.06 }

.ring { fill: #f0b4291a; stroke: var(--border); stroke-width: 0.15 }
.ring.usual { fill: #f0b4290d; stroke: var(--quiet-bar); stroke-width: 0.25; stroke-dasharray: 0.8 0.8 }
.ring-label { fill: var(--muted-foreground); font-size: 2.2px; font-weight: 700; text-anchor: middle; dominant-baseline: central; stroke: var(--card); stroke-width: 0.8; stroke-linejoin: round; paint-order: stroke }
.spoke { stroke: var(--gold); stroke-width: 0.3; opacity: 0.6; animation: appear 0.3s 0.5s backwards }

.planet {
  position: absolute;
  display: flex;
  flex-direction: column;
  align-items: center;
  justify-content: center;
  gap: 0.3cqw;
  min-width: 0;
  min-height: 0;
  padding: 0;
  border-radius: 50%;
  background: color-mix(in srgb, var(--aisle) 20%, var(--card));
  font-size: 3cqw;
  line-height: 1;
  translate: -50% -50%;
  cursor: pointer;
  transition: left 0.7s, top 0.7s, width 0.7s, height 0.7s, scale 0.15s;
}

.planet:hover, .planet:focus-visible { z-index: 2; scale: 1.25 }
.planet:has(b) { font-size: 3.5cqw }
.planet b { color: var(--gold); font-size: max(2.2cqw, 0.5625rem) }
.recommended { z-index: 1; background: var(--gold-soft); box-shadow: 0 0 0 1.5px var(--gold) }
.unproven { border: 1px dashed var(--quiet-bar); background: var(--card) }
.unproven span { opacity: 0.55 }

.hub {
  position: absolute;
  inset: 42.5%;
  display: flex;
  flex-wrap: wrap;
  place-content: center;
  border: 0.5cqw solid var(--required);
  border-radius: 50%;
  background: var(--card);
  font-size: 3cqw;
  line-height: 1.15;
}

.picks-1 { font-size: 7cqw }
.picks-2, .picks-3, .picks-4 { font-size: 4.1cqw }
.struck { position: relative }
.struck::after { content: ""; position: absolute; inset: 0; background: linear-gradient(135deg, #0000 45%, var(--excluded) 0 55%, #0000 0) }

/* Left to itself, the browser would drop the gold, and draw a patch behind each emoji that makes a
   solid border look dashed. */
@media (forced-colors: active) {
  .planet, .hub { forced-color-adjust: none; border-color: CanvasText; outline-color: CanvasText; background: Canvas }
  .planet, .hub, .planet b { color: CanvasText }
  .recommended { border-color: var(--gold); box-shadow: 0 0 0 2.5px var(--gold) }
  .struck::after { background: linear-gradient(135deg, #0000 41%, Canvas 0 45%, CanvasText 0 55%, Canvas 0 59%, #0000 0) }
  .aisle, .ring-label { fill: CanvasText }
  .ring-label { stroke: Canvas }
  .ring, .ring.usual { fill: none; stroke: CanvasText }
}
