.ruled { container-type: inline-size; padding: 10px 14px 8px }
.ruled :global(h2) { font-size: 1.3rem; font-style: italic }
.ruled :global(:is(h2, p)) { margin: 0 }

/* Both tables lose their frames, and get blue lines and a red margin. */
.ruled :global(div) { border: 0; border-radius: 0; background: none }

.ruled :global(:is(th, td)) {
  height: auto;
  padding: 3px 4px;
  border-bottom: 1px solid #cfdbe6;
  background: none;
  font-size: 0.95rem;
}

.ruled :global(th) { color: var(--faded); font-size: 0.8rem }
.ruled :global(:is(th, td):first-child) { width: 1%; border-right: 1px solid #e3a59a; text-align: center }
.ruled :global(.word) { color: var(--navy); font-weight: 700; letter-spacing: 0.06em }

/* In the diary, a place's name may wrap, and the last column is just as wide as its button. */
.diary :global(table) { width: 100%; min-width: 0 }
.diary :global(td:nth-child(2)) { white-space: normal }
.diary :global(tr > :last-child) { width: 24px; min-width: 0; padding-inline: 4px 0 }

/* Every column has to fit a phone, since a figure that's cut off reads as another. */
@container (max-width: 400px) {
  .ruled :global(:is(th, td)) { padding-inline: 2px }
  .plan :global(:is(th, td)) { font-size: 4.4cqw }
  .diary :global(td) { font-size: min(0.95rem, 4.4cqw) }
  .diary :global(th) { font-size: min(0.8rem, 3.8cqw) }
  .diary :global(.word) { letter-spacing: 0.02em }
  .diary :global(div:has(> table)) { margin-inline: -10px; padding-inline: 0 }
}

/* A finger needs taller lines, since a press on the wrong one can't be undone. */
@media (pointer: coarse) {
  .diary :global(td) { height: 37px }
}
