.diary { padding: 10px 14px 8px }

header { display: flex; align-items: baseline; justify-content: space-between }
h2, p { margin: 0 }
h2 { color: var(--navy); font-size: 1.3rem; font-style: italic }
b { color: var(--copper); font-size: 1.3rem }
.blank { padding: 8px 0 4px; color: var(--faded); font-style: italic }
