.bend circle { fill: none; stroke: var(--voice); stroke-width: 2 }
.bend text {
  fill: var(--voice);
  stroke: #0c1540;
  stroke-width: 4;
  stroke-linejoin: round;
  paint-order: stroke;
  font: 600 18px var(--font-heading);
}

.signpost rect { fill: #080d2ae0; stroke: var(--voice); stroke-opacity: 0.5 }
.signpost text { fill: var(--voice); font-size: 13px; text-anchor: middle }

.breath-mark path { stroke: var(--mist); stroke-opacity: 0.3; stroke-dasharray: 2 7 }
.breath-mark text { fill: var(--mist); opacity: 0.7; font: italic 14px var(--font-heading) }
