header { display: flex; align-items: center; justify-content: space-between; gap: 8px }
h2 { outline: none }
header button { flex: none }
header button[aria-pressed="true"] { background: var(--graphite); color: var(--cream) }

.signpost { display: grid; grid-template-columns: minmax(0, 1fr); gap: 5px; margin: 4px 0; padding: 4px 0; border-left: 7px solid #8a6a48; border-radius: 3px; list-style: none }
li { display: flex; align-items: center; gap: 6px; margin: 0 }

.arm {
  flex: 1;
  margin-right: 4px;
  padding: 3px 18px 3px 10px;
  background: #efe1c0;
  font-weight: 700;
  clip-path: polygon(0 0, calc(100% - 14px) 0, 100% 50%, calc(100% - 14px) 100%, 0 100%);
}

.sale { width: min(3.7rem, 18%); gap: 4px; padding-inline: 0; border-color: #a87a14; background: var(--gold); color: var(--ink) }
.sale:hover { background: #fbd97f }
.sale:disabled { border-color: var(--rule); background: none }
.sale :global(b) { font-size: 1.2em }
