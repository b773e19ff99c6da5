.diary { padding: 10px 14px 8px }

header { display: flex; align-items: baseline; justify-content: space-between }
h2, p { margin: 0 }
h2 { color: var(--navy); font-size: 1.3rem; font-style: italic }
b { color: var(--copper); font-size: 1.3rem }
.blank { padding: 8px 0 4px; color: var(--faded); font-style: italic }

button { width: 1.5rem; min-width: 0; height: 1.5rem; min-height: 0; margin-block: -3px; padding: 0; color: var(--copper); vertical-align: middle }
