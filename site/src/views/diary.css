header { display: flex; align-items: baseline; justify-content: space-between }
h2 { color: var(--navy) }
b { color: var(--copper); font-size: 1.3rem }
.blank { padding: 8px 0 4px; color: var(--faded); font-style: italic }

button { width: 24px; min-width: 0; height: 24px; min-height: 0; margin-block: -3px; padding: 0; color: var(--copper); vertical-align: middle }

/* For a finger, the button fills the taller line that ruled_sheet.css gives it. */
@media (pointer: coarse) {
  button { height: 36px }
}
