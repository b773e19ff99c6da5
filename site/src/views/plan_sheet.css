.plan { container-type: inline-size; padding: 10px 14px 8px; outline: none }
h2 { margin: 0; color: var(--graphite); font-size: 1.3rem; font-style: italic }
p { margin: 0 }
.plan > p { padding-top: 6px }
.warning { color: var(--copper); font-weight: 700 }

.stop { display: flex; flex-wrap: wrap; align-items: center; justify-content: space-between; gap: 2px 6px; white-space: normal }
.tags { display: flex; flex-wrap: wrap; gap: 2px }
.sale { width: 2.3rem; min-height: 1.8rem; height: auto; gap: 2px; padding: 0; font-size: 0.8rem }
.sale.pencilled { border: 2px dashed var(--graphite); background: #d5d9e0 }

/* Every column has to fit a phone. The map has the prices that are left out. */
@container (max-width: 400px) {
  .plan :global(table tr > :is(th, td)) { padding-inline: 2px; font-size: 4.4cqw }
  .sale { width: 9cqw; min-width: 0 }
  .sale :global(.price) { display: none }
}

.last-stop { padding: 5px 10px; font-size: min(1rem, 4vw); line-height: 1.3 }
.last-stop p { display: inline }
.letters { color: var(--navy); letter-spacing: 0.06em }
