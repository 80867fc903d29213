h2 { font: 700 1.5rem/1.2 var(--font-heading); outline: none }
p, ul { margin-block: 0.6rem; line-height: 1.4 }
ul { display: grid; gap: 0.35rem; padding-inline-start: 1.2rem }
b { color: var(--primary-text) }
footer { margin-top: 0.8rem; text-align: end }
