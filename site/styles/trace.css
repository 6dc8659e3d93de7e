.diagram { overflow-x: auto }
.diagram svg { display: block; width: 100%; min-width: 54rem; max-width: none }
.ribbon, .bar { fill: var(--hue); cursor: pointer }
.ribbon .whole { opacity: 0.1; transition: opacity 0.15s }
.ribbon .lit { opacity: 0.5 }
.ribbon:hover .whole { opacity: 0.6 }

.bar text {
  fill: var(--foreground);
  stroke: var(--sheet);
  stroke-width: 3px;
  stroke-linejoin: round;
  paint-order: stroke;
  font-size: 12.5px;
  text-anchor: end;
}

.bar .name { font-size: 14px; font-weight: 650 }
.bar.selling { fill: var(--foreground) }
.bar.selling text { text-anchor: start }

.traced { display: grid; grid-template-columns: 20rem minmax(0, 1fr); gap: 1rem 2.5rem }
.payers li { flex-wrap: nowrap; justify-content: space-between }
.payers b { flex: none }
.payers small { display: inline }
.routes { display: grid; grid-template-columns: minmax(0, 1fr); gap: 0.5rem; align-content: start }

@media (max-width: 50rem) {
  .traced { grid-template-columns: minmax(0, 1fr) }
}
