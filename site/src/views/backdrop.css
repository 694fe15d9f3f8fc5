.sky, .sky svg, .aurora, .snowfall { position: absolute; inset: 0; pointer-events: none }
.sky { background: linear-gradient(#050820, #0c1540 45%, #1e2c68 78%, #34427f) }
.sky svg { width: 100%; height: 100%; fill: #dfe8ff }

.aurora {
  background:
    radial-gradient(42% 20% at 30% 30%, #3fe0b03a, transparent),
    radial-gradient(38% 24% at 62% 22%, #3fb8e030, transparent),
    radial-gradient(34% 26% at 88% 38%, #b06cf03a, transparent);
  transform: skewY(-9deg);
  transition: opacity 2s;
}

.moon {
  position: absolute;
  top: 15%;
  left: 8%;
  width: clamp(34px, 8vmin, 84px);
  aspect-ratio: 1;
  border-radius: 50%;
  box-shadow: inset 1.6vmin -1vmin 0 0 #f6efd8;
  filter: drop-shadow(0 0 18px #f6efd8a0);
}

/* The finished carol needs the moon's corner, and so does the title on a narrow screen. */
:global(main:has(.finale, .editor)) .moon { display: none }
@media (width < 1100px) { :global(main:has(.welcome)) .moon { display: none } }

.far-hills { fill: #1b275c }
.near-hills { fill: #243470 }
.far-pines { fill: #17234f }
.near-pines { fill: #0c1438 }

/* The pattern slides by exactly one tile, so the loop has no seam. */
.snowfall {
  --tile: 420px;
  --flake: 2.4px;
  inset: calc(-1 * var(--tile)) calc(-1 * var(--tile)) 0 0;
  background:
    radial-gradient(var(--flake) at 12% 18%, white 40%, transparent),
    radial-gradient(var(--flake) at 47% 7%, white 40%, transparent),
    radial-gradient(var(--flake) at 83% 36%, white 40%, transparent),
    radial-gradient(var(--flake) at 31% 58%, white 40%, transparent),
    radial-gradient(var(--flake) at 66% 81%, white 40%, transparent);
  background-size: var(--tile) var(--tile);
  opacity: 0.6;
  animation: fall 11s linear infinite;
}
.snowfall.far { --tile: 260px; --flake: 1.6px; opacity: 0.4; animation-duration: 13s }

@keyframes fall { to { transform: translate(calc(-1 * var(--tile)), var(--tile)) } }

@media (prefers-reduced-motion: reduce) { .snowfall { animation: none } }
