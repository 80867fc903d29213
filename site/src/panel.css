h3, p, dl, dd { margin: 0 }

.gauge { display: grid; gap: 0.4rem }
.gauge.unready { visibility: hidden }
.gauge dl { display: grid; grid-template-columns: repeat(4, 1fr); gap: 0 }

.gauge dd {
  font: 700 1.7rem/1.1 var(--font-heading);
  font-variant-numeric: lining-nums tabular-nums;
}

.gauge p { font-size: 0.85rem; color: var(--muted-foreground) }

dt, .caption {
  font: 600 0.7rem/1.6 var(--font-sans);
  letter-spacing: 0.08em;
  text-transform: uppercase;
  color: var(--muted-foreground);
}

.bar {
  display: flex;
  height: 14px;
  border-radius: 7px;
  overflow: hidden;
  background: light-dark(#a9d0ea, #34456b);
}

/* The slanting lines are the twist in the wool. */
.bar span, .swatch {
  background-image: repeating-linear-gradient(115deg, transparent 0 4px, #2a142038 4px 6px);
}

.controls { display: grid; grid-template-columns: repeat(3, 1fr); column-gap: 0.4rem }
.controls button { padding-inline: 0.4rem }
.controls [role="status"] { grid-column: 1 / -1 }

.offer { margin-top: 0.7rem; font-size: 0.9rem }

.advice {
  margin-top: 0.7rem;
  color: var(--primary-text);
  font: italic 1.05rem/1.25 var(--font-heading);
}

.moves, .choices, .stolen ol {
  outline: none;
  overflow-y: auto;
  padding: 3px;
  margin: -3px;
}

/* The thefts stay in view while the threads scroll, unless that would leave the threads no room. */
.moves { display: flex; flex-direction: column; gap: 0.6rem }
.choices { display: grid; grid-auto-rows: max-content; gap: 0.25rem; min-height: 8rem }

.stolen { display: grid; gap: 0.25rem }
.stolen header { display: flex; flex-wrap: wrap; justify-content: space-between; align-items: baseline }
.stolen p { font-size: 0.75rem; color: var(--muted-foreground) }

/* The thefts go two to a row, and scroll after about five rows, or fewer in a low window. */
.stolen ol {
  display: grid;
  grid-template-columns: repeat(2, minmax(0, 1fr));
  grid-auto-rows: max-content;
  gap: 0.25rem;
  max-height: min(12.75rem, 26dvh);
  list-style: none;
}

.stolen li { display: grid; margin: 0; counter-increment: turn }

.choice, .barred, .loot {
  display: flex;
  align-items: center;
  gap: 0.5rem;
  min-height: 2.1rem;
  padding: 0.2rem 0.6rem;
  border: 1px solid var(--border);
  border-radius: 8px;
  background: var(--card);
  font-size: 0.85rem;
  line-height: 1.15;
  text-align: start;
}

.choice.hinted { background: color-mix(in srgb, #f09ac4 30%, var(--card)) }
.choice.considered, .barred.considered { border-color: var(--primary); box-shadow: 0 0 0 1px var(--primary) }
.swatch { flex: none; width: 18px; height: 18px; border-radius: 50% }
.name { flex: 1 }
small { max-width: 4.5rem; font-size: 0.75rem; line-height: 1.05; text-align: end }
.choice b { min-width: 1.7rem; text-align: end }

.barred { border-style: dashed; background: none; color: var(--muted-foreground); opacity: 1 }
.barred small { max-width: 7rem }
.caption:not(:first-child) { margin-top: 0.5rem }

.loot { gap: 0.3rem; padding: 0.1rem 0.35rem; background: var(--muted); font-size: 0.75rem }
.loot:hover { border-color: var(--primary) }
.loot .swatch { width: 14px; height: 14px }
.loot .stripe { flex: 1 }
.loot b { display: grid; justify-items: end }
.turn { display: grid; justify-items: center; color: var(--muted-foreground) }
.turn::before { content: counter(turn) }
.loot :global(svg) { width: 0.8rem; height: 0.8rem; color: var(--primary-text) }

@media (pointer: coarse) {
  .choice, .barred, .loot { min-height: 2.75rem }
}

/* Wool keeps its color, and gets an edge in case that's close to the theme's background. */
@media (forced-colors: active) {
  .bar, .swatch { forced-color-adjust: none; border: 1px solid CanvasText }
  .bar { background: Canvas }

  .choice.hinted {
    forced-color-adjust: none;
    outline-color: CanvasText;
    background: Highlight;
    color: HighlightText;
  }

  .hinted small { color: inherit }
}
