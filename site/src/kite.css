path { stroke-linecap: round; stroke-linejoin: round }

.puff { fill: #fff; stroke: #ffffff55; stroke-width: 9 }
.cheeks { stroke: #fbd0d6; stroke-width: 9 }
.face { fill: none; stroke: #56607c; stroke-width: 2.5 }

.string-edge { stroke: #43291fb0; stroke-width: 5 }
.string { stroke-width: 3.2; stroke-linecap: butt }

.frame, .ribbon { fill: none; stroke: #5a2320; stroke-width: 2 }
.eye-whites { stroke: #fff; stroke-width: 10 }
.pupils { stroke: #2a1420; stroke-width: 5 }
.tail { transform-origin: 0 34px }

@media (prefers-reduced-motion: no-preference) {
  .cloud { animation: drift 4s ease-in-out infinite alternate }
  .sail { animation: sway 1.7s ease-in-out infinite alternate }
  .tail { animation: sway 0.8s ease-in-out infinite alternate }
}

@keyframes drift {
  from { translate: -5px 1px }
  to { translate: 5px -1px }
}

@keyframes sway {
  from { rotate: -7deg }
  to { rotate: 7deg }
}
