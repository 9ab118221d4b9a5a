.examples { display: flex; flex-wrap: wrap; align-items: center; gap: 0.35rem; }
.examples span { margin-right: auto; font-size: 0.9rem; }
.examples button { padding-inline: 0.6rem; border-radius: 1rem; }

.sliders { display: grid; gap: 0.15rem; margin: 0; padding: 0; border: 0; }
.sliders:disabled span { opacity: 0.5; }
.slider { display: grid; grid-template-columns: 3.5rem minmax(0, 1fr) 4.5rem; align-items: center; gap: 0.5rem; }
.reading { text-align: right; color: var(--muted-foreground); font-variant-numeric: tabular-nums; }

.inks { display: grid; grid-template-columns: repeat(4, 1fr) auto; gap: 0.2rem; }
.inks svg { width: 1.5rem; height: 1.5rem; }

.inks :is(button, label) {
  display: flex;
  flex-direction: column;
  align-items: center;
  justify-content: space-between;
  gap: 0;
  width: auto;
  padding: 0.2rem 0 0.1rem;
  border: 1px solid transparent;
  color: var(--muted-foreground);
  font-size: min(0.82rem, 3.6vw);
  font-weight: 400;
  line-height: 1.3;
}

.inks button { border-radius: 8px; }
.inks button[aria-pressed="true"] { border-color: var(--brass); color: var(--foreground); }

/* A rule sets the switch apart, since it isn't a fifth ink. */
.inks label { margin-left: 0.2rem; padding-inline: 0.8rem 0.4rem; border-left-color: #ffffff2e; cursor: pointer; }
.inks label input { margin: 0.15rem 0 0; }
.inks label:has(:checked) { color: var(--foreground); }

@media (max-width: 28rem) {
  .examples { justify-content: space-between; gap: 0.2rem; }
  .examples span { font-size: 0.8rem; margin: 0; }
  .examples button { padding-inline: 0.45rem; font-size: 0.82rem; }
  .inks :is(button, label) { gap: 0.1rem; padding-block: 0.4rem 0.2rem; }
}

@media (max-width: 23.5rem) {
  .examples span { display: none; }
}
