.map { display: block; width: 100%; background: #cfdca6; user-select: none }
.best { --copper: var(--leaf) }
text { text-anchor: middle; fill: var(--ink) }

.verge, .road { fill: none; stroke-linecap: round }
.verge { stroke: #9c9563; stroke-width: 11 }
.road { stroke: #f8eccb; stroke-width: 8 }

.ridden { fill: none; stroke: var(--copper); stroke-width: 7 }
.ridden path { stroke-dasharray: 1; animation: ride 0.7s ease-in-out }

.dashed { fill: none; stroke: var(--graphite); stroke-width: 6; stroke-dasharray: 0.06 0.04 }

@keyframes ride {
  from { stroke-dashoffset: 1 }
}

.nameplate { fill: var(--cream); stroke: #55442f; stroke-width: 1.3 }
.name { font-size: 18px; font-weight: 700 }
.home .nameplate { fill: var(--navy) }
.home .name { fill: var(--cream) }

.tag rect { fill: var(--cream); stroke: #9c9563 }
.letter { font-size: 23px; font-weight: 700 }
.price { font-size: 17px }

.open, .choosable { cursor: pointer }
.tag.open { transition: scale 0.15s }
.tag.open:hover { scale: 1.15 }
.tag.open rect { fill: var(--gold); stroke: #8a620c; stroke-width: 2 }
.tag.sold rect { fill: var(--copper); stroke: var(--copper) }
.tag.sold text { fill: var(--cream) }
.tag.closed rect { fill: #d9e2b8; stroke: #b9c48f }
.tag.closed text { fill: #8b9469 }
.tag.pencilled rect { stroke: var(--graphite); stroke-width: 4; stroke-dasharray: 7 4 }
.tag.pencilled.later rect { fill: #d5d9e0 }

.night-number { pointer-events: none }
.night-number circle { fill: var(--copper); stroke: var(--cream); stroke-width: 2 }
.night-number.pencilled circle { fill: var(--graphite) }
.night-number text { fill: var(--cream); font-size: 26px; font-weight: 700 }

.seller { transition: translate 0.7s ease-in-out; pointer-events: none }
