.finals {
  display: flex;
  flex-wrap: wrap;
  gap: 2px 18px;
  align-items: center;
  contain: inline-size;
  min-height: 46px;
  margin: -8px 0 12px;
  padding: 4px 0;
  border-block: 1px solid #f0c27433;
  color: #c9bdd8;
}

strong { color: var(--gold); font-size: 1.15rem; font-variant: small-caps; letter-spacing: 0.04em }
p { flex-basis: 100%; margin: 0; color: #ff9d92 }
.place { color: white }
.sit { border: 1px solid var(--gold); background: none; color: var(--gold) }
.sit:hover { background: #453160 }
.link { min-height: 36px }
.abandon { margin-left: auto; color: #c9bdd8 }

.pips { display: flex; gap: 6px }
i { width: 12px; height: 12px; border: 1px solid #8d7ba5; border-radius: 50% }
i.present { outline: 2px solid white; outline-offset: 1px }
i[data-grade] { border: none; background: #7fcf97 }
i[data-grade="distinction"] { background: var(--gold) }
i[data-grade="resit"] { background: #ff7d6e }

@media (width < 620px) {
  .finals { gap: 0 12px; justify-content: space-between; margin-top: -4px; font-size: 0.9rem }
  .pips { display: none }
  .link { font-size: inherit }
  .abandon { margin-left: 0 }
}
