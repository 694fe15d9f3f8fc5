.back { fill: #c17c45 }
.dark { fill: #8c5029 }
.breast { fill: #f6dcb4 }
.beak { fill: #f2b95f }
.eye { fill: #1d120b }
.legs, .bars, .brow, .ring { fill: none; stroke-linecap: round; stroke-linejoin: round }
.legs { stroke: #e3a877; stroke-width: 1.5 }
.bars { stroke: #e9bd8a; stroke-width: 1 }
.brow { stroke: #fff3dc; stroke-width: 1.5 }
.ring { stroke: #ffe2ac; stroke-width: 2 }
