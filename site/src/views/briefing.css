.steps {
  display: grid;
  gap: 8px;
  padding: 12px 0 12px 22px;
  border-block: 3px double var(--rule);
}

.side-effects { margin-top: auto; font-size: 0.95rem }
h3 { margin: 8px 0 4px; font-size: 1.1rem; font-variant: small-caps }
dl { display: block; margin: 0 }
dl > div { display: flex; justify-content: space-between; padding: 2px 0; border-top: 1px dotted var(--rule) }
dt { color: inherit; font: inherit }
dd { margin: 0; color: var(--red-ink); font-style: italic }
