.map { display: block; width: 100%; user-select: none }
text { text-anchor: middle; fill: var(--ink) }

.verge, .road { fill: none; stroke-linecap: round }
.verge { stroke: #9c9563; stroke-width: 11 }
.road { stroke: #f8eccb; stroke-width: 8 }

.nameplate { fill: var(--cream); stroke: #55442f; stroke-width: 1.3 }
.name { font-size: 18px; font-weight: 700 }
.home .nameplate { fill: var(--navy) }
.home .name { fill: var(--cream) }

.tag rect { fill: var(--cream); stroke: #9c9563 }
.letter { font-size: 23px; font-weight: 700 }
.price { font-size: 17px }

.seller { transition: translate 0.7s ease-in-out; pointer-events: none }
