path { stroke-linecap: round; stroke-linejoin: round }

.skin { fill: #eeb992 }
.features { fill: none; stroke: #43291f; stroke-width: 1.8 }
.boots { fill: none; stroke: #b5302c; stroke-width: 7 }

.hair { fill: #5a3322 }
.coat { fill: #ffc93c; stroke: #ffc93c; stroke-width: 3 }
.arm { stroke: #f0b21f; stroke-width: 7 }
.legs { stroke: #33487f; stroke-width: 6 }
.balcony { fill: none; stroke: var(--rope); stroke-width: 3.5 }

.chair { fill: none; stroke: #6f4426; stroke-width: 5 }
.dress { fill: #6b5a9e }
.sleeve { fill: none; stroke: #8978bd; stroke-width: 8 }
.ball { fill: #f09ac4 }
.gray-hair { fill: #f1eff2; stroke: #b9b3bf }
.spectacles { fill: #ffffffb0; stroke: #43291f; stroke-width: 1.2 }

.remark path { fill: #fffdf2; stroke: #a2479a; stroke-width: 2.5 }
.remark text { fill: #6d2467; font: italic 700 23px var(--font-heading); text-anchor: middle }

@media (prefers-reduced-motion: no-preference) {
  .rocker { animation: rock 1.8s ease-in-out infinite alternate }
}

@keyframes rock {
  from { rotate: -3deg }
  to { rotate: 4deg }
}
