.yearbook { contain: inline-size; margin-top: 28px }
h2 { margin: 0 0 12px; color: var(--gold); font-size: 1.4rem; font-variant: small-caps; font-weight: 500 }

ul {
  display: grid;
  grid-template-columns: repeat(auto-fill, minmax(min(170px, 42%), 1fr));
  gap: 20px 16px;
  margin: 0;
  padding: 0;
  list-style: none;
}

li { display: grid; align-content: start; margin: 0; line-height: 1.3; text-align: center }

canvas {
  width: 100%;
  margin-bottom: 8px;
  border: 4px double #a37f43;
  border-radius: 50% 50% 8px 8px;
  background: radial-gradient(circle, #59407a, #241a33 75%);
}
