/* The frame is never stretched, so that it always fits round the canvas. */
.slate {
  grid-area: slate;
  align-self: start;
  position: relative;
  border: 10px solid;
  border-color: #6b4a2f #573a24 #462d1b #5e4028;
  border-radius: 8px;
  background:
    radial-gradient(ellipse 45% 16% at 30% 28%, #ffffff09, transparent),
    radial-gradient(ellipse 30% 40% at 78% 66%, #ffffff08, transparent),
    radial-gradient(circle, #253031, #1a2224);
  box-shadow: inset 0 0 36px #000a, 0 12px 32px #0008;
}

canvas {
  display: block;
  width: 100%;
  scroll-margin: var(--clearance);
  user-select: none;
}

#in-hand { position: absolute; inset: 0; pointer-events: none }

.drawable {
  cursor: crosshair;
  touch-action: none;
}

.fuse {
  position: absolute;
  inset: auto auto 0 0;
  height: 6px;
  background: linear-gradient(90deg, #b4432f, var(--gold));
  box-shadow: 0 0 12px var(--gold);
  transition: width 100ms linear;
}

.seconds {
  position: absolute;
  inset: 0.25rem 0.9rem auto auto;
  color: var(--gold);
  font-size: 2rem;
  font-style: italic;
}
