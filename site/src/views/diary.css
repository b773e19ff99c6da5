.diary { padding: 10px 14px 8px }

header { display: flex; align-items: baseline; justify-content: space-between }
h2, p { margin: 0 }
h2 { color: var(--navy); font-size: 1.3rem; font-style: italic }
b { color: var(--copper); font-size: 1.3rem }
.blank { padding: 8px 0 4px; color: var(--faded); font-style: italic }

.diary :global(div) { border: 0; border-radius: 0; background: none }

.diary :global(:is(th, td)) {
  height: auto;
  padding: 3px 4px;
  border-bottom: 1px solid #cfdbe6;
  background: none;
  font-size: 0.95rem;
}

.diary :global(th) { color: var(--faded); font-size: 0.8rem }
.diary :global(:is(th, td):first-child) { width: 1%; border-right: 1px solid #e3a59a; text-align: center }
.diary :global(.word) { color: var(--navy); font-weight: 700; letter-spacing: 0.06em }
