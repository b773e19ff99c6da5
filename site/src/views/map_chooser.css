form { display: flex; flex-flow: row wrap; align-items: end; gap: 8px }
label { flex: 1 1 9rem }
form button { align-self: end }

/* All three columns have to fit a phone, since a figure that's cut off reads as another. */
.chooser :global(table) { width: 100%; min-width: 0 }
.chooser :global(th:first-child) { width: 23% }
.chooser :global(th:nth-child(2)) { width: 40% }
.chooser :global(:is(th, td)) { padding-inline: 4px; font-size: min(1rem, 4vw); text-align: start }

@media (max-width: 420px) {
  .chooser { margin-inline: -12px }
}
