.meadow { fill: #c5d599 }
.sea { fill: #9cc4cf; stroke: #efe0b2; stroke-width: 12 }
.waves { fill: none; stroke: #e4f1f2; stroke-width: 2; stroke-linecap: round }

.wall, .slate, .tiles { stroke: #55442f; stroke-width: 1.3; stroke-linejoin: round }
.wall { fill: #fbf3df }
.slate { fill: #66748a }
.tiles { fill: #c2663c }
.door { fill: #55442f }

.bicycle { fill: none; stroke: #fffaf0; stroke-width: 2; stroke-linecap: round; stroke-linejoin: round }
