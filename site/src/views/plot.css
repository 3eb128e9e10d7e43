.plot {
  display: flex;
  flex: 1;
  flex-direction: column;
  min-height: 20rem;
  margin: 0;
  overflow: hidden;
  border: 1px solid var(--rule);
  border-radius: var(--radius);
  background: var(--paper);
}

.frame { position: relative; flex: 1; container-type: inline-size }

svg { position: absolute; inset: 0; width: 100%; height: 100%; outline-offset: -2px; cursor: grab; touch-action: none; user-select: none }
svg:active { cursor: grabbing }

.north { position: absolute; top: 0.6rem; left: 0.9rem; color: var(--faint); font: 1rem/1 var(--serif); text-align: center; pointer-events: none }

.grid { fill: none; stroke: var(--rule); stroke-width: 0.6 }
.wash { fill: var(--clause); fill-opacity: 0.07 }
.edge { fill: none; stroke: var(--clause); stroke-width: 3; stroke-linejoin: round }
.hatch-ground { fill: var(--area); fill-opacity: 0.16 }
.hatch-line { fill: var(--area); fill-opacity: 0.5 }
.reported { fill: none; stroke: var(--red); stroke-width: 2 }

.pin { color: var(--ink) }
.extent { fill: currentColor; fill-opacity: 0.06; stroke: currentColor; stroke-opacity: 0.45; stroke-width: 0.8 }
.dot { fill: currentColor }

text {
  fill: currentColor;
  stroke: var(--paper);
  stroke-width: 4;
  stroke-linejoin: round;
  paint-order: stroke;
  font: 600 14px var(--serif);
  text-anchor: middle;
  dominant-baseline: middle;
}

.unnamed, .ruled_out { color: var(--faint) }
.unnamed text { font-weight: 400; font-style: italic }
.unnamed .dot { fill-opacity: 0.5 }
.ruled_out text { stroke: none; font-weight: 400; text-decoration: line-through }

@container (width < 30rem) {
  text { font-size: 19px }
}

figcaption { display: flex; flex-wrap: wrap; gap: 0.25rem 1.25rem; margin: 0; padding: 0.45rem 0.9rem; border-top: 1px solid var(--rule); color: var(--faint); font-size: 0.8rem }
.key { display: flex; align-items: center; gap: 0.4rem }
.key::before { width: 0.9rem; height: 0.9rem; content: "" }
.area-key::before { background: repeating-linear-gradient(135deg, var(--area) 0 1px, color-mix(in srgb, var(--area) 20%, transparent) 1px 4px) }
.circle-key::before { border: 2px solid var(--red); border-radius: 50% }
.grid-key::before { border: 1px solid var(--faint) }
