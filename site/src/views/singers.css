.mist { fill: var(--voice); opacity: 0.18 }
.motes {
  fill: none;
  stroke: var(--voice);
  stroke-width: 3;
  stroke-linecap: round;
  stroke-dasharray: 0 13 0 22 0 9;
  opacity: 0.6;
}
.name { fill: var(--voice); font: italic 15px var(--font-heading); text-anchor: middle }
@media (width < 1000px) or (height < 600px) { .name { display: none } }

.shadow { fill: #101838; opacity: 0.5 }
.wool { fill: var(--voice) }
.fur, .beard { fill: #eef2fb }
.felt { fill: #35305e }
.book { fill: #f3dfb4 }
.cheek { fill: #e2574c; opacity: 0.4 }
.mouth { fill: #4a1420 }
.boots, .scarf, .sleeve, .eyes { fill: none; stroke-linecap: round; stroke-linejoin: round }
.boots { stroke: #0b1029; stroke-width: 5.5 }
.scarf { stroke: var(--voice); stroke-width: 6 }
.sleeve { stroke: #0000003d; stroke-width: 7.5 }
.eyes { stroke: #24130c; stroke-width: 1.1 }
