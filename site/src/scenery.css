.sky-top { stop-color: var(--sky-top) }
.sky-middle { stop-color: var(--sky-middle) }
.sky-bottom { stop-color: var(--sky-bottom) }
.sun { fill: var(--sun) }
.star { fill: #fff8dc; opacity: 0.7 }

.far-hill { fill: color-mix(in srgb, var(--sky-bottom) 78%, var(--haze)) }
.near-hill { fill: color-mix(in srgb, var(--sky-bottom) 55%, var(--haze)) }

.fence, .fence-rail { stroke: color-mix(in srgb, #f7efdd, var(--shade)); stroke-width: 4 }
.fence { stroke-width: 34; stroke-dasharray: 9 9 }

.lawn { fill: color-mix(in srgb, #8cbb62, var(--shade)) }
.tuft { fill: none; stroke: #1d4a1233; stroke-width: 2; stroke-linecap: round }

.left-house { --wall: #dd9472 }
.right-house { --wall: #ecca8e }
.wall { fill: color-mix(in srgb, var(--wall), var(--shade)) }
.brick { fill: #4a1d0a1a }
.roof { fill: color-mix(in srgb, #7c4a45, var(--shade)) }
.window { fill: var(--window); stroke: color-mix(in srgb, #fff8ea, var(--shade)); stroke-width: 4 }

.flowers {
  stroke: color-mix(in srgb, #d8404e, var(--shade));
  stroke-width: 11;
  stroke-linecap: round;
}
