.manner {
  justify-content: space-between;
  width: 100%;
  min-width: 0;
  min-height: 1.7rem;
  height: auto;
  padding-block: 0;
  padding-inline: 0.4rem 0.2rem;
  gap: 0;
  border: 0;
  background: none;
  box-shadow: none;
  color: var(--metal);
  font-size: min(0.9rem, 3.5vw);
  font-weight: 600;
}

.dial {
  display: flex;
  align-items: center;
  gap: 0.2rem;
  width: 100%;
  padding-inline: 0.4rem;
  border: 1px solid #ffffff1a;
  border-radius: 6px;
  outline: none;
  background: #ffffff08;
  font-size: min(0.87rem, 3.5vw);
  user-select: none;
  -webkit-user-select: none;
}

.dial:hover { background: #ffffff14; }
.dial:focus-within { border-color: var(--metal); box-shadow: 0 0 0 1px var(--metal); }
.dial span { color: var(--muted-foreground); }

/* A finger drags the number sideways, and can still scroll the page up and down. */
.dial, .dial input { cursor: ew-resize; touch-action: pan-y pinch-zoom; }

.dial input {
  flex: 1;
  width: 0;
  min-width: 0;
  height: 1.5rem;
  min-height: 0;
  padding: 0;
  border: 0;
  border-radius: 0;
  outline: none;
  background: none;
  box-shadow: none;
  font-size: inherit;
  font-variant-numeric: tabular-nums;
  text-align: right;
  user-select: text;
  -webkit-user-select: text;
}

.hint { display: flex; align-items: center; gap: 0.4rem; margin: 0; color: var(--muted-foreground); font-size: 0.82rem; line-height: 1.2; }
.hint :global(svg) { flex: none; }
.refused { color: var(--coral); }

/* The hint comes into view with a number that gets the focus. */
.dial input { scroll-margin-bottom: 7rem; }

@media (pointer: coarse) {
  .manner { min-height: 2.2rem; }
  .dial input { height: 2.1rem; }
}

/* Some phones zoom in on a field with smaller text, and the paper would go out of view. */
@media (pointer: coarse) and (min-width: 370px) {
  .dial { gap: 0; padding-inline: 0.3rem; }
  .dial input { font-size: 16px; }
}
