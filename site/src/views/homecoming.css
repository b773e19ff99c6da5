dl { display: grid; grid-template-columns: 1fr 1fr; gap: 8px; margin: 2px 0; scroll-margin-block: 8px }
dl div { padding: 6px 10px 8px; border-radius: 10px; background: var(--paper) }
dt { color: var(--faded); font-size: 0.95rem }

dd {
  display: flex;
  align-items: end;
  gap: 8px;
  margin: 0;
  color: var(--navy);
  font-size: 2.1rem;
  font-weight: 700;
  line-height: 1.15;
}

dl div:first-child dd { color: var(--copper) }
dd svg { flex: 1; min-width: 0; max-height: 25svh }
rect { fill: #e29a55; stroke: #8a4a1c; stroke-width: 0.8; animation: drop 0.25s backwards }

@keyframes drop {
  from { opacity: 0; translate: 0 -10px }
}
