.paper { position: relative; overflow: hidden; box-shadow: 0 6px 28px #0008 }

canvas {
  display: block;
  width: 100%;
  aspect-ratio: var(--aspect);
  background: var(--paper);
  cursor: crosshair;
  touch-action: none;
  user-select: none;
}

.ring {
  position: absolute;
  aspect-ratio: 1;
  translate: -50% -50%;
  border: 1px solid #c4492f70;
  border-radius: 50%;
  pointer-events: none;
}

.flat { aspect-ratio: 6; border-radius: 3px }

/* This dot shows the turn, as the one in the close-up does. */
.ring::before {
  content: "";
  position: absolute;
  inset: -3px auto auto calc(50% - 2.5px);
  width: 5px;
  height: 5px;
  border-radius: 50%;
  background: #c4492fb0;
}
