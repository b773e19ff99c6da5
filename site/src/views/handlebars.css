.handlebars { position: relative; container-type: inline-size; user-select: none }

/* The top of this row lies along the handlebars in the portrait. */
.onions {
  position: absolute;
  inset: 59.4% 0 auto;
  display: flex;
  flex-wrap: nowrap;
  justify-content: center;
  gap: 0.3cqw;
  margin: 0;
  padding: 0;
}

.onions :global(.sortable-row) {
  position: relative;
  padding: 0;
  border: 0;
  background: none;
  box-shadow: none;
  cursor: pointer;
}

/* The handle is left to the keyboard, so that a tap anywhere on an onion picks it. */
.onions :global(.sortable-handle) {
  position: absolute;
  z-index: 1;
  inset: 0;
  width: 100%;
  height: 100%;
  min-width: 0;
  min-height: 0;
  margin: 0;
  background: none;
  color: transparent;
  pointer-events: none;
  outline-color: var(--gold);
}

.hook { display: block; width: 10cqw; transition: filter 0.2s, translate 0.2s }
.waiting { filter: brightness(0.74) saturate(0.6); translate: 1cqw 0 }
.glowing { filter: drop-shadow(0 0 7px #ffe18a) }

.bulb {
  display: block;
  width: 100%;
  height: auto;
  overflow: visible;
  transform-origin: 50% 6%;
  animation: sway 2.3s ease-in-out infinite alternate;
}

.skin-0 { --skin: #efb765 }
.skin-1 { --skin: #eaa88e; animation-delay: -0.7s }
.skin-2 { --skin: #e8a05c; animation-delay: -1.5s }

.skin { fill: var(--skin); stroke: #7d3f17; stroke-width: 1.5; stroke-linejoin: round }
.twine, .roots, .veins { fill: none; stroke-linecap: round }
.twine { stroke: #b98f47; stroke-width: 3 }
.roots { stroke: #f3e3bb; stroke-width: 1.5 }
.veins { stroke: #7d3f17; opacity: 0.3 }
text { fill: #3a1e0b; font-size: 30px; font-weight: 700; text-anchor: middle }

@keyframes sway {
  from { rotate: -1.6deg }
  to { rotate: 1.6deg }
}
