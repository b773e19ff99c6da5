.plan { padding: 10px 14px 8px; outline: none }
h2 { margin: 0; color: var(--graphite); font-size: 1.3rem; font-style: italic }
p { margin: 0 }
.plan > p { padding-top: 6px }
.warning { color: var(--copper); font-weight: 700 }

.stop { display: flex; flex-wrap: wrap; align-items: center; justify-content: space-between; gap: 2px 6px }
.tags { display: flex; gap: 2px }
button { width: 2.3rem; min-height: 1.8rem; height: auto; gap: 2px; padding: 0; font-size: 0.8rem }
button.pencilled { outline-offset: 1px; border: 2px dashed var(--graphite); background: #d5d9e0 }
