.guide { display: grid; gap: 0.75rem; margin: 0; padding: 0; list-style: none }
.guide li { display: flex; align-items: center; gap: 1rem; margin: 0 }
.guide div { display: grid }

.guide svg {
  flex: none;
  width: 4.5rem;
  height: 4.5rem;
  padding: 0.25rem;
  border-radius: var(--radius);
  background: var(--night);
  fill: none;
  stroke: #c5c6d6;
  stroke-width: 2;
  stroke-linecap: round;
  stroke-dasharray: 20 6.5;
  animation: blow 1.4s linear infinite;
}

.whirl { stroke: var(--clockwise) }

@keyframes blow { to { stroke-dashoffset: -26.5 } }

@media (prefers-reduced-motion: reduce) {
  .guide svg { animation: none }
}
