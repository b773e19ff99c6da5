.plan { padding: 10px 14px 8px; outline: none }
h2 { margin: 0; color: var(--graphite); font-size: 1.3rem; font-style: italic }
p { margin: 0 }
.plan > p { padding-top: 6px }
.warning { color: var(--copper); font-weight: 700 }
