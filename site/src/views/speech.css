.speech {
  grid-area: speech;
  position: relative;
  padding: 10px 14px;
  border-radius: 10px;
  background: #35264a;
  line-height: 1.3;
}

.speech::before {
  content: "";
  position: absolute;
  inset: -22px auto auto calc(50% - 12px);
  border: 12px solid transparent;
  border-bottom-color: #35264a;
}

strong { display: block; color: var(--gold); font-variant: small-caps; letter-spacing: 0.04em }
q { font-style: italic }

@media (width < 620px) {
  .speech::before { display: none }
}
