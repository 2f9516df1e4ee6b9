.result {
  display: grid;
  flex: none;
  place-content: center;
  justify-items: center;
  height: 128px;
}

h2.stamp { margin-bottom: 12px }
.marks { font-size: 1.25rem; font-weight: 600 }
.praise { padding-top: 14px; border-top: 1px solid var(--rule); text-align: center }

.note {
  display: grid;
  grid-template-columns: auto 1fr auto;
  gap: 0 8px;
  align-items: center;
  padding: 9px 4px;
  cursor: default;
}

.note p { grid-column: 2 / 4 }
.picked { background: #fff9 }

.numeral {
  width: 24px;
  border-radius: 50%;
  background: var(--red-ink);
  color: white;
  font-weight: 700;
  line-height: 24px;
  text-align: center;
}

@media (prefers-reduced-motion: no-preference) {
  .stamp { animation: thump 250ms ease-in }
  .note { animation: appear 300ms }
}

@keyframes thump { from { opacity: 0; scale: 1.5 } }
@keyframes appear { from { opacity: 0; translate: 0 8px } }
