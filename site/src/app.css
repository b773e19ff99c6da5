/* The page's layout. Nothing stays put as it scrolls unless a rule below says so, and these do:

   Window                             Playing         Pencilling           At home
   wide, over 860px                   the map         the map, beside      the map
   narrow and upright                 the onions      the map, on top (1)  the onions
   narrow and sideways, from 560px    the onions (2)  the map, beside      nothing
   narrow and sideways, under 560px   the onions (2)  nothing              nothing

   (1) Nothing, if the window is under 560px high and the warning about saving shows.
   (2) Nothing, if the window is at least three times as wide as it's high. */

main {
  /* In a narrow window the portrait (portrait.stet, 520 by 262) is as wide as the page, so it's
     at most 51vw high. The onions stay put once all that's above the handlebars has scrolled away. */
  --above-handlebars: 27vw;
  --onions-height: 24vw;

  /* Above the signpost, the map leaves about half of the window for it. The map is 800 by 720
     (geography.stet), so it's 90vw high if that's less, and the plan's last stop goes under it. */
  --top-map-limit: 52svh;
  --top-map-height: calc(min(90vw, var(--top-map-limit)) + 4.5rem);

  /* Beside the signpost, it only has to leave room for that last stop. */
  --side-map-limit: calc(100svh - 5.5rem);

  display: grid;
  grid-template: "play atlas" auto "diary atlas" 1fr / minmax(0, 5fr) minmax(0, 7fr);
  gap: 16px 20px;
  align-items: start;
}

/* The map takes 7/12 of the width, so at 172vh it's about 90vh high, and all of it fits. */
.page { max-width: clamp(1100px, 172vh, 1600px); margin-inline: auto; padding: 14px 24px 32px; background: none; color: var(--ink) }

header { display: flex; flex-wrap: wrap; align-items: center; gap: 8px 12px; margin-bottom: 14px }
hgroup { flex: 1 1 14rem }
h1 { margin: 0; color: var(--navy); font-size: 1.8rem; line-height: 1.1 }
hgroup p { margin: 0; color: var(--faded); font-style: italic }

.sheet {
  overflow: clip;
  border: 1px solid var(--rule);
  border-radius: 14px;
  background: var(--cream);
  box-shadow: 0 2px 10px rgb(80 55 20 / 0.1);
}

.play { grid-area: play }
.atlas { grid-area: atlas }
.journal { grid-area: diary; display: grid; grid-template-columns: minmax(0, 1fr); gap: 16px }
.pencilling :global(button) { scroll-margin-block: 8px }

.turn { display: grid; grid-template-columns: minmax(0, 1fr); gap: 6px; padding: 12px 16px 10px; outline: none; --gap: 6px }
.turn :global(h2) { margin: 0; color: var(--navy); font-size: 1.3rem }
.turn :global(p) { margin: 0 }
.turn :global(.ghost) { padding-inline: 6px }
.remark { color: var(--copper); font-weight: 700; scroll-margin-bottom: 10px }

/* The only toast is the warning about saving, which has a button of its own to dismiss it. */
.page :global(.toast :is(.toast-dismiss, kbd)) { display: none }

/* Whatever is brought into sight stays clear of it. */
:global(html:has(.toast)) { scroll-padding-bottom: 6.5rem }
.page:has(:global(.toast)) { padding-bottom: 6.5rem }

/* Wide: two columns. */
@media (width > 860px) {
  .atlas { position: sticky; top: 12px }
  .pencilling .atlas > :global(.map) { max-height: var(--side-map-limit) }
}

/* Narrow, of any shape: one column, in which the onions and the turn are sheets of their own. */
@media (width <= 860px) {
  .page { padding: 10px 8px 24px }
  h1 { font-size: 1.4rem }
  hgroup p { font-size: 0.95rem }
  main { display: block; --headroom: 8px }
  .atlas { margin-block: 12px }
  .play { display: contents }
  .play > :global(.handlebars) { z-index: 1; overflow: clip; border-radius: 14px 14px 0 0 }
  .turn { padding-inline: 10px; border: 1px solid var(--rule); border-radius: 0 0 14px 14px; background: var(--cream) }
  .turn :global(.ghost) { gap: 4px; padding-inline: 2px; font-size: 0.85rem }

  /* All that's scrolled to, or gets the focus, leaves this much room for what stays put on top. */
  main :global(:is(.turn h2, .turn button, .journal button, .remark)),
  .pencilling :global(:is([tabindex], h2)) { scroll-margin-top: var(--headroom) }
}

/* The onions stay above the map, since a sale can't be chosen without them. In a flatter window
   than this, they'd cover three quarters of it. */
@media (width <= 860px) and (aspect-ratio < 3 / 1) {
  main:not(.pencilling, .finished) :global(.handlebars) { position: sticky; top: calc(-1 * var(--above-handlebars)) }
  main:not(.pencilling) { --headroom: var(--onions-height) }
  main:not(.pencilling) .turn :global(h2) { --headroom: calc(var(--onions-height) + 1rem) }

  /* A button leaves room for the heading and the prompt too. */
  main:not(.pencilling) .turn :global(button) { --headroom: calc(var(--onions-height) + 8rem) }
}

/* Narrow and upright. */
@media (width <= 860px) and (orientation: portrait) {
  /* At home, there's room for both the onions and the takings. */
  .finished :global(.handlebars) { position: sticky; top: calc(-1 * var(--above-handlebars)) }
  .finished .turn, .finished .turn :global(dl) { scroll-margin-top: calc(var(--onions-height) + 8px) }

  /* While pencilling, the map and the plan's last stop move up above the turn, and stay there. */
  .pencilling { display: flex; flex-direction: column; gap: 8px; --headroom: var(--top-map-height) }
  .pencilling > *, .pencilling .play > :global(*) { width: 100% }
  .pencilling .play > :global(.handlebars) { order: -2; border-radius: 14px }
  .pencilling .atlas { position: sticky; z-index: 2; top: 0; order: -1; margin: 0 }
  .pencilling .atlas > :global(.map) { max-height: var(--top-map-limit) }
  .pencilling .turn { border-radius: 14px }
}

/* The one exception: under the map, there'd be no room for both the buttons and the warning. */
@media (orientation: portrait) and (height < 560px) {
  .page:has(:global(.toast)) .pencilling { --headroom: 8px }
  .page:has(:global(.toast)) .pencilling .atlas { position: static }
}

/* Narrow and sideways, with room to pencil beside the map. The signpost and the diary need the
   304px that they have on the narrowest phone. */
@media (560px <= width <= 860px) and (orientation: landscape) {
  .pencilling { display: grid; grid-template-columns: minmax(304px, 1fr) minmax(0, 1fr); gap: 8px }
  .pencilling .play { display: block }
  .pencilling .atlas { position: sticky; top: 4px; margin: 0 }
  .pencilling .atlas > :global(.map) { max-height: var(--side-map-limit) }
  .pencilling .turn { border: 0 }
}
