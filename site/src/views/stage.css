/* app.css gives the stage its place and its size. */
.stage { aspect-ratio: 1; border-radius: 12px; background: var(--night) }

canvas {
  position: absolute;
  inset: 0;
  width: 100%;
  height: 100%;
  border-radius: inherit;
}

.earth { transition: opacity 0.9s }
.night .earth { opacity: 0.13 }
.pinning { cursor: crosshair; touch-action: none }
