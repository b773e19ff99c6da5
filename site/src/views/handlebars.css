.handlebars { position: relative; container-type: inline-size; user-select: none }

/* The top of this row lies along the handlebars in the portrait. */
.onions {
  position: absolute;
  inset: 59.4% 0 auto;
  display: flex;
  flex-wrap: nowrap;
  justify-content: center;
  gap: 0.3cqw;
  margin: 0;
  padding: 0;
}

.hook { display: block; width: 10cqw; transition: opacity 0.2s, translate 0.2s }

.bulb {
  display: block;
  width: 100%;
  height: auto;
  overflow: visible;
  transform-origin: 50% 6%;
  animation: sway 2.3s ease-in-out infinite alternate;
}

.skin-0 { --skin: #efb765 }
.skin-1 { --skin: #eaa88e; animation-delay: -0.7s }
.skin-2 { --skin: #e8a05c; animation-delay: -1.5s }

.skin { fill: var(--skin); stroke: #7d3f17; stroke-width: 1.5; stroke-linejoin: round }
.twine, .roots, .veins { fill: none; stroke-linecap: round }
.twine { stroke: #b98f47; stroke-width: 3 }
.roots { stroke: #f3e3bb; stroke-width: 1.5 }
.veins { stroke: #7d3f17; opacity: 0.3 }
text { fill: #3a1e0b; font-size: 30px; font-weight: 700; text-anchor: middle }

@keyframes sway {
  from { rotate: -1.6deg }
  to { rotate: 1.6deg }
}
