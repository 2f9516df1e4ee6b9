@import "stet/look";

@palette { color: #e9b45c; gray: warm }

:root {
  --font-sans: "Iowan Old Style", "Palatino Linotype", Palatino, Georgia, serif;
  --font-heading: var(--font-sans);
  --font-size: 16px;
  --gold: #f0c274;
  --night: #150f1c;
}

body {
  background: radial-gradient(ellipse at 50% 0, #2d1d38, var(--night) 70%) no-repeat, var(--night);
}

/* The slate is as large as the window allows, and the other columns are measured by it. */
.hall {
  --slate: clamp(400px, min(43vw, 100dvh - 200px), 820px);
  width: fit-content;
  margin: 0 auto;
  padding: 0 16px 40px;
}

.hall > header {
  display: flex;
  flex-wrap: wrap;
  gap: 8px 24px;
  align-items: center;
  justify-content: space-between;
  padding: 18px 0;
}

h1 {
  margin: 0;
  color: var(--gold);
  font-size: 1.7rem;
  font-variant: small-caps;
  font-weight: 500;
  letter-spacing: 0.04em;
}

.desk {
  display: grid;
  grid-template:
    "chamber slate sheet" var(--slate)
    "speech controls sheet" minmax(96px, auto)
    / calc(var(--slate) * 2 / 3) var(--slate) clamp(290px, 23vw, 380px);
  gap: 16px;
}

.controls {
  grid-area: controls;
  display: flex;
  flex-wrap: wrap;
  gap: 8px;
  align-content: start;
  justify-content: center;
}

.controls button {
  min-height: 46px;
  padding-inline: 16px;
  font-size: 1.05rem;
}
