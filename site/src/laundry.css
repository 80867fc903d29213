.rope { fill: none; stroke: var(--rope); stroke-width: 2.5 }
.hook { fill: #e9dfcf; stroke: #54433a; stroke-width: 2.5 }

.backing { fill: color-mix(in srgb, currentColor 76%, #2a1420) }
.yarn { fill: currentColor; stroke: color-mix(in srgb, currentColor 80%, white); stroke-width: 0.8 }
.fastener { fill: #ffe28a; stroke: #8a5a14; stroke-width: 1.5 }

.pin { fill: #efc98a; stroke: #7d5527; stroke-width: 1.2; stroke-linejoin: round }
.spring { stroke: #5d6670; stroke-width: 2.5 }

.mark-chosen .backing { fill: #fff; stroke: #fff; stroke-width: 4 }
.mark-chosen .yarn { stroke: color-mix(in srgb, currentColor 60%, #2a1420) }
.mark-falling { opacity: 0.4 }
.mark-blocking .backing { fill: #2a1420; stroke: #2a1420; stroke-width: 4 }
.mark-blocking .yarn { fill: #ff5a4f }
