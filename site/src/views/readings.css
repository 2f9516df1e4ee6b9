.readings li { display: flex; gap: 4px; align-items: center; padding: 8px 0 }
.readings p { flex: 1; padding-left: 4px }
.readings button { border: 1px solid var(--rule); background: none; box-shadow: none }
.readings button:hover { background: #fff8 }
.readings button[aria-pressed="true"] { background: var(--red-ink); color: white }

.swatch { align-self: stretch; width: 5px; border-radius: 3px; background: #8d8796 }
.swatch[data-kind="ring"] { background: #5b9fd6 }
.swatch[data-kind="bar"] { background: #d6a621 }
.swatch[data-kind="hook"] { background: #4fae6b }
