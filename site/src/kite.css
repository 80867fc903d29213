path { stroke-linecap: round; stroke-linejoin: round }

.puff { fill: #fff; stroke: #ffffff55; stroke-width: 9 }
.cheeks { stroke: #fbd0d6; stroke-width: 9 }
.face { fill: none; stroke: #56607c; stroke-width: 2.5 }

/* The cloud's face moves over to make room for the kite. */
.face, .cheeks { transition: translate 0.4s, scale 0.4s }
.reached :is(.face, .cheeks) { translate: -52px 4px; scale: 0.7 }

.rainbow { fill: none; stroke-width: 9.5; stroke-dasharray: 1; opacity: 0.85 }
.crimp { fill: none; stroke-width: 3.5 }
.string-edge { stroke: #43291fb0; stroke-width: 5 }
.string { stroke-width: 3.2; stroke-linecap: butt }

.frame, .ribbon { fill: none; stroke: #5a2320; stroke-width: 2 }
.eye-whites { stroke: #fff; stroke-width: 10 }
.pupils { stroke: #2a1420; stroke-width: 5 }
.tail { transform-origin: 0 34px }

@media (prefers-reduced-motion: no-preference) {
  .cloud { animation: drift 4s ease-in-out infinite alternate }
  .rainbow { animation: wind-round 0.9s ease-out backwards }
  .sail { animation: sway 1.7s ease-in-out infinite alternate }
  .tail { animation: sway 0.8s ease-in-out infinite alternate }
}

@keyframes drift {
  from { translate: -5px 1px }
  to { translate: 5px -1px }
}

@keyframes sway {
  from { rotate: -7deg }
  to { rotate: 7deg }
}

@keyframes wind-round {
  from { stroke-dashoffset: 1 }
}
