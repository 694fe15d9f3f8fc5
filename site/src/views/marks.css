.bend circle { fill: none; stroke: var(--voice); stroke-width: 2; opacity: 0; animation: ripple 0.7s ease-out }
.bend text { fill: var(--voice); font: 600 18px var(--font-heading); animation: fade 1.4s ease-in forwards }
@keyframes ripple { from { scale: 0.1; opacity: 1 } }
@keyframes fade { to { opacity: 0 } }

.breath-mark path { stroke: var(--mist); stroke-opacity: 0.3; stroke-dasharray: 2 7 }
.breath-mark text { fill: var(--mist); opacity: 0.7; font: italic 14px var(--font-heading) }
