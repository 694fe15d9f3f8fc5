stop { stop-color: var(--voice) }
.edge { fill: color-mix(in srgb, var(--voice) 70%, white) }
.glow { fill: var(--voice); opacity: 0.1 }
.veil { opacity: 0.6 }
.twist { fill: color-mix(in srgb, var(--voice) 50%, white); opacity: 0.4 }
.crystals, .wisp { fill: none; stroke: var(--voice); stroke-linecap: round }
.crystals { stroke-opacity: 0.4 }
.wisp { stroke-opacity: 0.35; stroke-width: 1.5 }

.walked .veil, .sounding .veil { opacity: 1 }
.walked .glow { opacity: 0.2 }
.sounding .glow { opacity: 0.4 }
.sounding .edge { fill: white }
