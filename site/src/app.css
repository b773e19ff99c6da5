.page { max-width: 1440px; margin-inline: auto; padding: 14px 24px 32px; background: none; color: var(--ink) }

header { display: flex; flex-wrap: wrap; align-items: center; gap: 8px 12px; margin-bottom: 14px }
hgroup { flex: 1 1 14rem }
h1 { margin: 0; color: var(--navy); font-size: 1.8rem; line-height: 1.1 }
hgroup p { margin: 0; color: var(--faded); font-style: italic }

main {
  display: grid;
  grid-template: "play atlas" auto "diary atlas" 1fr / minmax(0, 5fr) minmax(0, 7fr);
  gap: 16px 20px;
  align-items: start;
}

.sheet {
  overflow: clip;
  border: 1px solid var(--rule);
  border-radius: 14px;
  background: var(--cream);
  box-shadow: 0 2px 10px rgb(80 55 20 / 0.1);
}

.play { grid-area: play }
.journal { grid-area: diary }
.atlas { grid-area: atlas; position: sticky; top: 12px }

.turn { display: grid; gap: 6px; padding: 12px 16px 10px; outline: none; --gap: 6px }
.turn :global(h2) { margin: 0; color: var(--navy); font-size: 1.3rem }
.turn :global(p) { margin: 0 }
.remark { color: var(--copper); font-weight: 700 }

@media (max-width: 860px) {
  .page { padding: 10px 8px 24px }
  h1 { font-size: 1.4rem }
  main { grid-template: "play" "atlas" "diary" / minmax(0, 1fr); gap: 12px }
  .atlas { position: static }
}
