.diary { container-type: inline-size; padding: 10px 14px 8px }

header { display: flex; align-items: baseline; justify-content: space-between }
h2, p { margin: 0 }
h2 { color: var(--navy); font-size: 1.3rem; font-style: italic }
b { color: var(--copper); font-size: 1.3rem }
.blank { padding: 8px 0 4px; color: var(--faded); font-style: italic }

button { width: 24px; min-width: 0; height: 24px; min-height: 0; margin-block: -3px; padding: 0; color: var(--copper); vertical-align: middle }

.diary :global(table) { width: 100%; min-width: 0 }
.diary :global(td:nth-child(2)) { white-space: normal }
.diary :global(table tr > :last-child) { width: 24px; min-width: 0; padding-inline: 4px 0 }

/* Every column has to fit a phone, since a figure that's cut off reads as another. */
@container (max-width: 400px) {
  .diary :global(div:has(> table)) { margin-inline: -10px; padding-inline: 0 }
  .diary :global(table tr > :is(th, td)) { padding-inline: 2px; font-size: min(0.95rem, 4.4cqw) }
  .diary :global(table thead tr > th) { font-size: min(0.8rem, 3.8cqw) }
  .diary :global(table td.word) { letter-spacing: 0.02em }
}

/* A finger needs taller lines, since a press on the wrong one can't be undone. */
@media (pointer: coarse) {
  .diary :global(table td) { height: 37px }
  button { height: 36px }
}
