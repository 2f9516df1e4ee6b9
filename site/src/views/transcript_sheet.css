.transcript { contain: none; gap: 8px; padding: 16px clamp(10px, 3vw, 36px); text-align: center }
header { padding-bottom: 8px; border-bottom: 3px double var(--rule) }

.results { flex: none; border: none; background: none; font-size: 1.05rem; --row-background: transparent }
.results :global(:is(th, td)) { padding: 3px 10px; border-color: var(--rule); background: none; color: inherit; vertical-align: middle }
.results :global(canvas) { width: 52px; margin: 0; border-width: 3px }
.paper { display: flex; gap: 12px; align-items: center; font-weight: 600 }
u { text-decoration-color: var(--rule); text-underline-offset: 3px }
.results :global(tbody tr:hover) { background: #fff6 }

.award { display: flex; flex-wrap: wrap; gap: 8px 24px; align-items: center; justify-content: center; margin-block: auto; padding-block: 6px }
.total { font-size: 1.35rem; font-weight: 600 }

.link { align-self: center; min-height: 36px; color: var(--violet-ink) }

@media (width < 720px) {
  .results { font-size: 0.9rem }
  .results :global(:is(th, td)) { padding-inline: 3px }
  .results :global(:is(th, td):last-child) { padding-left: 10px }
  .results :global(canvas) { width: 46px }
  .paper { gap: 6px }
}
