.papers { display: flex; gap: 2px; max-width: 100%; padding: 3px; overflow-x: auto }
button { flex: none; gap: 5px; padding-inline: 12px; color: #c9bdd8 }
button[aria-pressed="true"] { background: #453160; color: white }
span { color: var(--gold) }

@media (width < 620px) {
  .papers { gap: 0; justify-content: space-between; width: 100% }
  button { gap: 3px; padding-inline: 5px; font-size: 0.9rem }
}
