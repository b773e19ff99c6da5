.plan { outline: none }
h2 { color: var(--graphite) }
.plan > p { padding-top: 6px }
.warning { color: var(--copper); font-weight: 700 }

.stop { display: flex; flex-wrap: wrap; align-items: center; justify-content: space-between; gap: 2px 6px; white-space: normal }
.tags { display: flex; flex-wrap: wrap; gap: 2px }
.sale { width: 2.3rem; min-height: 1.8rem; height: auto; gap: 2px; padding: 0; font-size: 0.8rem }
.sale.pencilled { border: 2px dashed var(--graphite); background: #d5d9e0 }

/* On a phone, the buttons leave out their prices, which the map has. */
@container (max-width: 400px) {
  .sale { width: 9cqw; min-width: 0 }
  .sale :global(.price) { display: none }
}

.last-stop { padding: 5px 10px; font-size: min(1rem, 4vw); line-height: 1.3 }
.last-stop p { display: inline; margin: 0 }
.letters { color: var(--navy); letter-spacing: 0.06em }
