.drawing { container-type: inline-size }
.diagram { overflow-x: auto }
.scroll-hint { display: none; align-items: center; gap: 0.5rem; padding-bottom: 0.5rem; font-weight: 600 }

/* The drawing doesn't fit. Each side has a shadow, which a cover that scrolls hides at the end. */
@container (width < 54rem) {
  .scroll-hint { display: flex }

  .diagram {
    --shade: light-dark(#0004, #fff4);
    border: 1px solid var(--border);
    border-radius: var(--radius);
    background:
      linear-gradient(to right, var(--sheet) 50%, transparent) left / 3rem 100% no-repeat local,
      linear-gradient(to left, var(--sheet) 50%, transparent) right / 3rem 100% no-repeat local,
      linear-gradient(to right, var(--shade), transparent) left / 1.25rem 100% no-repeat scroll,
      linear-gradient(to left, var(--shade), transparent) right / 1.25rem 100% no-repeat scroll;
  }
}

.diagram svg { display: block; width: 100%; min-width: 54rem; max-width: none }
.ribbon, .bar { fill: var(--hue); cursor: pointer }
.ribbon .whole { opacity: 0.1; transition: opacity 0.15s }
.ribbon .lit { opacity: 0.5 }
.ribbon:hover .whole { opacity: 0.6 }

.bar text {
  fill: var(--foreground);
  stroke: var(--sheet);
  stroke-width: 3px;
  stroke-linejoin: round;
  paint-order: stroke;
  text-anchor: end;
}

/* A name has to be as wide as diagram.stet measured it, at any scale. */
.bar .name { font-variant-numeric: normal; text-rendering: geometricPrecision }
.bar .amount { font-size: 12.5px }
.bar.selling { fill: var(--foreground) }
.bar.selling text { text-anchor: start }

.traced { display: grid; grid-template-columns: 20rem minmax(0, 1fr); gap: 1rem 2.5rem }
.payers li { flex-wrap: nowrap; justify-content: space-between }
.payers b { flex: none }
.payers small { display: inline }
.routes { display: grid; grid-template-columns: minmax(0, 1fr); gap: 0.5rem; align-content: start }

/* A route takes as many lines as it needs, which leaves room for the whole of its amount. */
.routes td:first-child { padding-block: 0.3rem; line-height: 1.9; white-space: normal }

@media (max-width: 50rem) {
  .traced { grid-template-columns: minmax(0, 1fr) }
}
