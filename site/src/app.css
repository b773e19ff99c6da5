/* The width goes by the height of the window, so that the whole map fits in it. */
.page { max-width: clamp(1100px, 172vh, 1600px); margin-inline: auto; padding: 14px 24px 32px; background: none; color: var(--ink) }

header { display: flex; flex-wrap: wrap; align-items: center; gap: 8px 12px; margin-bottom: 14px }
hgroup { flex: 1 1 14rem }
h1 { margin: 0; color: var(--navy); font-size: 1.8rem; line-height: 1.1 }
hgroup p { margin: 0; color: var(--faded); font-style: italic }

main {
  display: grid;
  grid-template: "play atlas" auto "diary atlas" 1fr / minmax(0, 5fr) minmax(0, 7fr);
  gap: 16px 20px;
  align-items: start;
}

.sheet {
  overflow: clip;
  border: 1px solid var(--rule);
  border-radius: 14px;
  background: var(--cream);
  box-shadow: 0 2px 10px rgb(80 55 20 / 0.1);
}

.play { grid-area: play }
.journal { grid-area: diary; display: grid; grid-template-columns: minmax(0, 1fr); gap: 16px }
.atlas { grid-area: atlas; position: sticky; top: 12px }
.pencilling .atlas > :global(.map) { max-height: calc(100svh - 5.5rem) }
.pencilling :global(button) { scroll-margin-block: 8px }

.turn { display: grid; grid-template-columns: minmax(0, 1fr); gap: 6px; padding: 12px 16px 10px; outline: none; --gap: 6px }
.turn :global(h2) { margin: 0; color: var(--navy); font-size: 1.3rem }
.turn :global(p) { margin: 0 }
.turn :global(.ghost) { padding-inline: 6px }
.remark { color: var(--copper); font-weight: 700; scroll-margin-bottom: 10px }

/* The only toast is the warning about saving, which has a button of its own to dismiss it. */
.page :global(.toast :is(.toast-dismiss, kbd)) { display: none }

/* Whatever is brought into sight stays clear of it. */
:global(html:has(.toast)) { scroll-padding-bottom: 6.5rem }
.page:has(:global(.toast)) { padding-bottom: 6.5rem }

@media (max-width: 860px) {
  .page { padding: 10px 8px 24px }
  h1 { font-size: 1.4rem }
  hgroup p { font-size: 0.95rem }
  main { display: block }
  .atlas { position: static; margin-block: 12px }

  /* The onions stay in sight above the map, since a sale can't be planned without them. */
  .play { display: contents }
  .play > :global(.handlebars) { position: sticky; z-index: 1; top: -27vw; overflow: clip; border-radius: 14px 14px 0 0 }
  .turn { padding-inline: 10px; border: 1px solid var(--rule); border-radius: 0 0 14px 14px; background: var(--cream) }
  .turn :global(.ghost) { gap: 4px; padding-inline: 2px; font-size: 0.85rem }
  .turn :global(button) { scroll-margin-top: calc(24vw + 8rem) }
  .remark, .journal :global(button) { scroll-margin-top: 24vw }
  .turn :global(h2) { scroll-margin-top: calc(24vw + 1rem) }
}

/* At home, the onions keep clear of the takings. On a phone held sideways, they have to scroll away. */
@media (max-width: 860px) and (orientation: portrait) {
  .finished .turn, .finished :global(#takings) { scroll-margin-top: calc(24vw + 8px) }
}

@media (max-width: 860px) and (orientation: landscape) {
  .finished .play > :global(.handlebars) { position: relative; top: 0 }
}

/* The onions would cover three quarters of a window as flat as this, so they scroll away. */
@media (max-width: 860px) and (min-aspect-ratio: 3 / 1) {
  .play > :global(.handlebars) { position: relative; top: 0 }
  main :global(:is(.turn h2, .turn button, .journal button, .remark)) { scroll-margin-top: 8px }
}

/* While pencilling, the map and the plan's last stop stay in sight in place of the onions. */
@media (max-width: 860px) and (orientation: portrait) {
  .pencilling { display: flex; flex-direction: column; gap: 8px }
  .pencilling > *, .pencilling .play > :global(*) { width: 100% }
  .pencilling .play > :global(.handlebars) { position: relative; top: 0; order: -2; border-radius: 14px }
  .pencilling .atlas { position: sticky; z-index: 2; top: 0; order: -1; margin: 0 }
  .pencilling .atlas > :global(.map) { max-height: 52svh }
  .pencilling .turn { border-radius: 14px }
  .pencilling :global(:is([tabindex], h2, button, .remark)) { scroll-margin-top: calc(min(90vw, 52svh) + 4.5rem) }
}

/* Under the map, a window as short as this has no room for both the buttons and the warning. */
@media (max-width: 860px) and (orientation: portrait) and (height < 560px) {
  .page:has(:global(.toast)) .pencilling .atlas { position: static }
  .page:has(:global(.toast)) .pencilling :global(:is([tabindex], h2, button, .remark)) { scroll-margin-top: 8px }
}

@media (max-width: 860px) and (orientation: landscape) {
  .pencilling .play > :global(.handlebars) { position: relative; top: 0 }
  .pencilling :global(:is([tabindex], h2, button, .remark)) { scroll-margin-top: 8px }
}

/* The signpost and the diary need the width that they have on the narrowest phone. */
@media (560px <= width <= 860px) and (orientation: landscape) {
  .pencilling { display: grid; grid-template-columns: minmax(304px, 1fr) minmax(0, 1fr); gap: 8px }
  .pencilling .play { display: block }
  .pencilling .atlas { position: sticky; top: 4px; margin: 0 }
  .pencilling .turn { border: 0 }
}

/* With no room beside them, the map keeps its size and scrolls away. */
@media (width < 560px) and (orientation: landscape) {
  .pencilling .atlas > :global(.map) { max-height: none }
}
