@import "stet/look";

@palette { color: #d9a441; gray: warm }

:root {
  --font-size: 15px;
  --font-heading: "Iowan Old Style", "Palatino Linotype", Palatino, Georgia, "Liberation Serif", serif;
  --brass: #e2b45c;
  --brass-dim: #5b4a2b;
  --coral: #ff9d85;

  /* The paper is as large as it can be, with the panel beside it and one row of buttons below. */
  --paper: clamp(20rem, min(100dvh - 6.5rem, 100vw - 33rem), 70rem);
}

html { color-scheme: dark; }
body { min-height: 100dvh; background: radial-gradient(120% 100% at 30% 30%, #241e17, #110e0b); }

main {
  display: grid;
  grid-template: "table header" auto "table panel" 1fr / var(--paper) 26rem;
  gap: 1rem 2.5rem;
  justify-content: center;
  padding: 1.5rem 1.5rem 1rem;
  background: none;
}

main > header { grid-area: header; display: grid; gap: 0.75rem; }
.panel { grid-area: panel; display: grid; gap: 0.6rem; align-content: start; }
.panel section { display: grid; gap: 0.5rem; }
.table { grid-area: table; align-self: start; position: sticky; top: 1.5rem; }

h1 { margin: 0; font-size: 1.95rem; font-weight: 400; line-height: 1.1; }
h2 {
  margin: 0;
  font: 600 0.75rem var(--font-sans);
  letter-spacing: 0.09em;
  text-transform: uppercase;
  color: var(--muted-foreground);
}

/* A number's tip hangs over the next one, and mustn't take its presses or reach the paper. */
main:has(.rack:hover, .rack:focus-within) .tip {
  pointer-events: none;

  [role="tooltip"] { max-width: 14rem; }
}

/* Nor may it hide the range of a number that was just refused. */
main:has(.rack:focus-within .refused) .tip { display: none; }

h1 em { color: var(--brass); }

@media (max-width: 55rem), (orientation: portrait) {
  main {
    grid-template: "header" "table" "panel" / minmax(0, 44rem);
    padding: 1rem 0.75rem 2rem;
  }

  /* The paper takes every touch, so it mustn't fill the screen and leave nothing to scroll by. */
  .table { position: static; justify-self: center; width: min(100%, max(75dvh, 19rem)); }
  h1 { font-size: 1.6rem; }
}

/* On a tall screen the panel scrolls under the paper, so that what's set can be seen at work. */
@media (max-aspect-ratio: 2 / 3) {
  main { display: flex; flex-direction: column; justify-content: start; max-width: 45.5rem; margin-inline: auto; }
  .table { display: contents; }
  .table .sheet { position: sticky; top: 0; z-index: 1; }
  .table .transport { margin-top: -0.25rem; }

  /* Whatever gets the focus is brought out from under it. */
  .panel :is(button, input), .transport :is(button, input) { scroll-margin-top: min(100vw, 45.5rem); }
}
