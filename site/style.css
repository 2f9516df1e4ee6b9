@import "stet/look";

@palette { color: #e9b45c; gray: warm }

:root {
  --font-sans: "Iowan Old Style", "Palatino Linotype", Palatino, Georgia, serif;
  --font-heading: var(--font-sans);
  --font-size: 16px;
  --gold: #f0c274;
  --night: #150f1c;
  --ink: #2e2216;
  --red-ink: #a8281c;
  --green-ink: #26683c;
  --violet-ink: #5d3596;
  --rule: #b79e6e;
}

body {
  min-height: 100dvh;
  background: radial-gradient(ellipse at 50% 0, #2d1d38, var(--night) 70%) no-repeat, var(--night);
}

/* Each size that several rules have to agree on is given here. */
.hall {
  /* Neither the slate nor the chamber is ever higher than --tallest, so each can be seen whole. */
  --clearance: 12px;
  --tallest: calc(100dvh - 2 * var(--clearance));

  /* The room above the chamber for the header and the finals, when it's scrolled into view. */
  --headroom: 200px;

  /* The chamber and the slate share their row in these parts. CSS can't work out an fr, so
     --two-columns has to repeat them. */
  --chamber-parts: 2;
  --slate-parts: 3;
  --two-columns: minmax(0, 2fr) minmax(0, 3fr);
  --all-parts: calc(var(--chamber-parts) + var(--slate-parts));
  --slate-share: calc(var(--slate-parts) / var(--all-parts));

  /* The chamber's height over its width. Any less, and a demon loses the top of its head. */
  --squattest: 1.1;

  --gutter: 16px;
  --speech-row: minmax(106px, auto);
  --sheet: clamp(290px, 24vw, 400px);

  /* The slate is as large as the window allows, after four gutters and room for a scroll bar. */
  --row-width: calc(100vw - var(--sheet) - 4 * var(--gutter) - 24px);
  --slate: clamp(min(370px, var(--tallest)), min(var(--row-width) * var(--slate-share), 100dvh - 210px), 820px);

  width: fit-content;
  margin: 0 auto;
  padding: 0 var(--gutter) 40px;
  background: none;
}

.hall > header {
  display: flex;
  flex-wrap: wrap;
  gap: 8px;
  align-items: center;
  justify-content: space-between;
  padding: 18px 0;
}

h1 {
  margin: 0 auto 0 0;
  color: var(--gold);
  font-size: 1.7rem;
  font-variant: small-caps;
  font-weight: 500;
  letter-spacing: 0.04em;
}

.desk {
  --chamber-height: var(--slate);
  display: grid;
  grid-template:
    "chamber slate sheet" var(--slate)
    "speech controls sheet" var(--speech-row)
    / calc(var(--slate) * var(--chamber-parts) / var(--slate-parts)) var(--slate) var(--sheet);
  gap: var(--gutter);
}

/* It's as wide as the desk, so that the header stays where it is. */
.graduation {
  --half-row: calc(var(--slate) * var(--all-parts) / var(--slate-parts) / 2);
  display: grid;
  grid-template:
    "chamber sheet" minmax(var(--slate), 1fr)
    "speech sheet" var(--speech-row)
    / var(--half-row) calc(var(--half-row) + var(--gutter) + var(--sheet));
  gap: var(--gutter);
}

.graduation #stage { contain: size }

#stage {
  grid-area: chamber;
  width: 100%;
  height: 100%;
  border-radius: 8px;
  box-shadow: 0 0 0 1px #ffffff14, 0 12px 32px #0008;
  object-fit: cover;
  object-position: 50% 85%;
  scroll-margin-top: var(--headroom);
}

/* What's above the chamber is only scrolled to if that leaves all of the demon in view. */
.is-summoned .desk #stage {
  scroll-margin-top: min(var(--headroom), var(--tallest) + var(--clearance) - var(--chamber-height));
}

/* In a small window a message lies over the slate, where it mustn't hide the diagram or take chalk. */
.is-studying .toasts, .is-studying ~ #notices { visibility: hidden }
.is-drawing :is(.toasts, .toast), .is-drawing ~ #notices { pointer-events: none }
:is(.toasts, #notices) button { pointer-events: auto }

/* The sheet of parchment, which holds the briefing, the readings and then the report. */
.exam-sheet {
  grid-area: sheet;
  display: flex;
  flex-direction: column;
  gap: 10px;
  contain: size;
  overflow-y: auto;
  padding: 20px 18px;
  border-radius: 4px;
  background: radial-gradient(ellipse at 40% 30%, #f7edd5, #e9d8b2);
  box-shadow: inset 0 0 30px #a9834540, 0 12px 32px #0008;
  color: var(--ink);
  line-height: 1.35;
}

.exam-sheet :is(h2, p, ol, ul) { margin: 0 }
.exam-sheet h2 { font-size: 1.4rem; font-variant: small-caps }
.aside { color: #65523a; font-style: italic }
.red-ink { color: var(--red-ink) }

/* The readings and the report's notes are both lists of entries. */
.entries { padding: 0; outline: none; list-style: none }
.entries > li { margin: 0; border-top: 1px solid var(--rule) }

/* A grade is inked and stamped alike on a report and on a transcript. */
.exam-sheet [data-grade="resit"] { color: var(--red-ink) }
.exam-sheet [data-grade="pass"] { color: var(--green-ink) }
.exam-sheet [data-grade="distinction"] { color: var(--violet-ink) }

.exam-sheet .stamp {
  padding: 2px 18px;
  border: 5px double;
  border-radius: 8px;
  font-size: 1.9rem;
  font-weight: 700;
  letter-spacing: 0.08em;
  rotate: -4deg;
}

@media (width < 1000px) {
  .hall { width: auto }
  .exam-sheet { contain: none }
  #stage { contain: size }

  /* At these widths, the chamber is just as high as the slate. */
  .desk {
    --chamber-height: min(100vw * var(--slate-share), var(--tallest));
    grid-template:
      "chamber slate"
      "speech controls"
      "sheet sheet"
      / var(--two-columns);
    max-width: calc(var(--tallest) * var(--all-parts) / var(--slate-parts) + var(--gutter));
    margin-inline: auto;
  }

  .graduation { grid-template: "chamber sheet" 1fr "speech sheet" auto / var(--two-columns) }
}

@media (width < 620px) {
  .hall { padding-inline: 10px }
  .hall > header { gap: 2px; justify-content: center; padding: 10px 0 }
  h1 { order: -1; font-size: 1.45rem }
  .sound { order: -1 }
  .graduation { grid-template: "chamber" calc(100vw * var(--squattest)) "speech" "sheet" / minmax(0, 1fr); gap: 10px }
}

/* On an upright phone the chamber is small until there's a demon in it. */
@media (width < 620px) and (aspect-ratio < 3/2) {
  .desk {
    --chamber-height: min(100vw * var(--squattest), var(--tallest));
    grid-template:
      "chamber speech" minmax(126px, auto)
      "slate slate"
      "controls controls"
      "sheet sheet"
      / 84px minmax(0, 1fr);
    gap: 10px;
    max-width: var(--tallest);
  }

  .is-summoned .desk {
    grid-template: "chamber" var(--chamber-height) "speech" "sheet" "slate" "controls" / minmax(0, 1fr);
  }

  .desk #stage { justify-self: center; max-width: calc(var(--chamber-height) / var(--squattest)) }
}
