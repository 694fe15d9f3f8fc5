.perch { stroke: var(--flame); stroke-width: 3; stroke-linecap: round; stroke-dasharray: 0 7 }
.reached .perch { stroke-width: 5; stroke-dasharray: none }
.glass { fill: #1a1c3ad0; stroke: #d9a860; stroke-width: 1.6; transition: fill 0.3s }
.brass { fill: #d9a860 }
.loop { fill: none; stroke: #d9a860; stroke-width: 1.6 }

.light, .flame { transition: scale 0.5s }
.light { scale: 0.22 }
.flame { fill: #ff9d45; scale: 0.5 }
.reached .light { scale: 0.4 }
.lit .light { scale: 1 }
.lit .flame { fill: white; scale: 1 }
.lit .glass { fill: #ffcf72 }
.missed { opacity: 0.4; transition: opacity 0.6s }
.missed .light, .missed .flame { scale: 0 }

.burst {
  fill: none;
  stroke: var(--flame);
  stroke-width: 6;
  stroke-linecap: round;
  stroke-dasharray: 0 35.3;
  opacity: 0;
  animation: burst 1s ease-out;
}
@keyframes burst { from { scale: 0.1; opacity: 1 } 60% { opacity: 0.9 } }

.walls { fill: #1c2148 }
.roof { fill: #7f93c9 }
.frames { stroke: #1c2148; stroke-width: 1.5 }
.panes { fill: #0b1030; transition: fill 0.8s }
.spill { opacity: 0; transition: opacity 0.8s }
.awake .panes { fill: #ffcf72 }
.awake .spill { opacity: 0.8 }
