.picker { display: grid; gap: 0.4rem; margin-top: 0.5rem }
.loads, .numbers { display: grid; grid-template-columns: repeat(3, minmax(0, 1fr)); gap: 0.4rem }

button { gap: 0.3rem; padding-inline: 0.2rem; white-space: nowrap }
.loads button { font-size: 0.85rem }

.loads [aria-pressed="true"] {
  background: var(--card);
  box-shadow: inset 0 0 0 2px var(--primary);
  color: var(--primary-text);
}

label { display: flex; align-items: center; gap: 0.3rem; margin: 0 }
input { flex: 1; width: 0; padding-inline: 0.2rem; text-align: center }

@media (forced-colors: active) {
  .loads [aria-pressed="true"] {
    forced-color-adjust: none;
    background: Highlight;
    box-shadow: none;
    color: HighlightText;
  }
}
