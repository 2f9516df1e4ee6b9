.controls {
  grid-area: controls;
  outline: none;
  display: flex;
  flex-wrap: wrap;
  gap: 8px;
  align-content: start;
  justify-content: center;
}

.controls button {
  min-height: 46px;
  padding-inline: 16px;
  font-size: 1.05rem;
}

.controls button:not(.primary, .link) { border-color: transparent; background: #35264a }
.controls button:not(.primary, .link):is(:enabled:hover, [aria-pressed="true"]) { background: #5a4280 }
.controls .link { flex-basis: 100%; min-height: 36px; text-align: center }

@media (width < 620px) {
  .controls button { padding-inline: 11px; font-size: 1rem }
}
