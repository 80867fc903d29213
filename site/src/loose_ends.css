.light { fill: #fffbe0; opacity: var(--light) }

.limit {
  fill: none;
  stroke: #fff;
  stroke-width: 2.5;
  stroke-dasharray: 9 9;
  stroke-linecap: round;
  opacity: 0.85;
}

.outline, .curl { fill: none; stroke-linecap: round }
.outline { stroke: color-mix(in srgb, currentColor 55%, #2a1420); stroke-width: 4 }
.curl { stroke: currentColor; stroke-width: 2.4 }

.halo { fill: #fffdf2; stroke: #ffd23f; stroke-width: 3; display: none }
.ready .halo { display: inline }
.beacon { fill: none; stroke: #e8459f; stroke-width: 5 }

/* Pale wool would be lost in a white halo. */
.pale .halo { fill: #54433a }

@media (prefers-reduced-motion: no-preference) {
  .beacon { animation: beckon 0.7s ease-in-out infinite alternate }
  .halo { animation: pop 0.35s cubic-bezier(0.3, 1.8, 0.6, 1) }
}

@keyframes pop {
  from { scale: 0 }
}

@keyframes beckon {
  to { scale: 1.3 }
}
