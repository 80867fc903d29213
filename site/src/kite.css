path { stroke-linecap: round; stroke-linejoin: round }

.puff { fill: #fff; stroke: #ffffff55; stroke-width: 9 }
.cheeks { stroke: #fbd0d6; stroke-width: 9 }
.face { fill: none; stroke: #56607c; stroke-width: 2.5 }

@media (prefers-reduced-motion: no-preference) {
  .cloud { animation: drift 4s ease-in-out infinite alternate }
}

@keyframes drift {
  from { translate: -5px 1px }
  to { translate: 5px -1px }
}
