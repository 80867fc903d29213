/* That's the picture's width over its height, as in scenery.stet. */
:global(html) { --picture-shape: calc(1080 / 800) }

main {
  --refusal-inset: 0.75rem auto auto 0.75rem;

  display: grid;
  grid-template-columns: minmax(0, 1fr);
  gap: 0.75rem;
  margin-inline: auto;
  padding: 0.75rem;
}

header { display: flex; flex-wrap: wrap; align-items: center; gap: 0.5rem 1rem }

h1 {
  flex: 1;
  margin: 0;
  font: 700 clamp(1.35rem, 2.4vw, 1.9rem)/1.2 var(--font-heading);
  white-space: nowrap;
}

h1 em {
  color: var(--primary-text);
  text-decoration: underline wavy 1.5px;
  text-underline-offset: 0.2em;
}

.tools { display: flex }

.yards {
  display: flex;
  justify-content: space-between;
  gap: 0;
  flex: 9 1 23rem;
  max-width: 30rem;
  padding: 0;
  border: 0;
  background: none;
  box-shadow: none;
  overflow: visible;
}

.yards :global([role="tab"]) {
  display: grid;
  justify-items: center;
  gap: 2px;
  height: auto;
  margin: 0;
  padding: 0;
  border: 0;
  background: none;
  box-shadow: none;
  font-size: min(0.7rem, 2.7vw);
}

/* Each yard's tab is a ball of wool, which shrinks to leave a phone room for the basket. */
.ball {
  --size: min(2rem, 7.6vw);

  width: var(--size);
  border-radius: 50%;
  background: repeating-radial-gradient(circle at -30% 0, transparent 0 4px, #2a14201c 4px 5.5px);
  background-color: light-dark(#efe2c8, #453c49);
  color: var(--foreground);
  font: 700 1rem/var(--size) var(--font-sans);
}

/* Fresh washing comes in a wicker basket. */
.basket {
  width: 3.9rem;
  padding-block: 0.5rem;
  border-radius: 5px 5px 14px 14px;
  background: repeating-linear-gradient(transparent 0 4px, #2a142012 4px 5.5px);
  background-color: light-dark(#efe2c8, #453c49);
  color: var(--foreground);
  font: 700 0.75rem/1.2 var(--font-sans);
  white-space: normal;
}

:global([aria-selected="true"]) :is(.ball, .basket) { background-color: #a2479a; color: #fff }

.board {
  display: grid;
  grid-template-columns: minmax(0, 1fr);
  gap: 0.8rem 1.25rem;
  margin: 0;
  padding: 0;
}

h2 { margin: 0; font: 700 1.4rem/1.2 var(--font-heading) }
hgroup p { margin: 0.2rem 0 0; font-size: 0.9rem; line-height: 1.4 }

.picture { position: relative; align-self: start; overflow: hidden; margin-inline: -0.75rem }

.waiting {
  position: absolute;
  inset: 40% 0 auto;
  width: fit-content;
  margin: 0 auto;
  padding: 0.6rem 1.2rem;
  border-radius: 2rem;
  background: #fffdf2f0;
  color: #6d2467;
  font: italic 1.15rem/1.25 var(--font-heading);
}

/* A refusal to give a stripe back would cover the list of thefts, if it were in the usual corner.
   A toast takes no class, so refusals.stet keeps the kind "info" for that one alone. */
:global(.toasts:has([data-kind="info"])) { --toasts-inset: var(--refusal-inset) }

/* On a phone, the picture stays in view while the list of threads scrolls. */
@media (max-aspect-ratio: 2 / 3) {
  .picture { position: sticky; top: 0; z-index: 1 }

  /* That's the picture's height, so that a control with the focus is scrolled clear of it. */
  :global(html) { scroll-padding-top: calc(100vw / var(--picture-shape) + 0.5rem) }
}

/* With room for the panel beside it, the picture is as large as the window's height allows. */
@media (min-width: 44rem) and (min-aspect-ratio: 5 / 4) {
  main {
    --panel: clamp(17rem, 27vw, 21rem);
    --room: max(100dvh - 5.75rem, 23rem);
    --refusal-inset: auto 45vw 1rem auto;

    max-width: calc(var(--room) * var(--picture-shape) + var(--panel) + 3.75rem);
    padding-inline: 1.25rem;
  }

  .board {
    grid-template: auto auto auto minmax(0, 1fr) / minmax(0, 1fr) var(--panel);
    max-height: max(var(--room), 32rem);
  }

  /* A low panel could be too short for an ending's card, so there the page scrolls in its place. */
  @media (max-height: 44rem) {
    .board:has(:global(.ending)) { max-height: none }
  }

  .picture {
    position: sticky;
    top: 0.5rem;
    grid-area: 1 / 1 / 5;
    margin: 0;
    border-radius: 16px;
    box-shadow: 0 6px 24px #2a142030;
  }
}

@media (forced-colors: active) {
  .yards :global([role="tab"]) { color: CanvasText }

  :global([aria-selected="true"]) :is(.ball, .basket) {
    forced-color-adjust: none;
    background: Highlight;
    color: HighlightText;
  }
}
