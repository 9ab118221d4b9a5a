.examples { display: flex; flex-wrap: wrap; align-items: center; gap: 0.35rem; }
.examples span { margin-right: auto; font-size: 0.9rem; }
.examples button { padding-inline: 0.6rem; border-radius: 1rem; }

.sliders { display: grid; gap: 0.15rem; margin: 0; padding: 0; border: 0; }
.sliders:disabled span { opacity: 0.5; }
.slider { display: grid; grid-template-columns: 3.5rem minmax(0, 1fr) 4.5rem; align-items: center; gap: 0.5rem; }
.reading { text-align: right; color: var(--muted-foreground); font-variant-numeric: tabular-nums; }

.inks { display: flex; flex-wrap: wrap; justify-content: space-between; gap: 0.2rem; }
.inks svg { width: 1.5rem; height: 1.5rem; }

.inks button {
  display: flex;
  align-items: center;
  gap: 0.35rem;
  width: auto;
  padding: 0.25rem 0.6rem 0.25rem 0.3rem;
  border: 1px solid transparent;
  border-radius: 2rem;
  color: var(--muted-foreground);
  font-size: 0.9rem;
}

.inks button[aria-pressed="true"] { border-color: var(--brass); color: var(--foreground); }

@media (max-width: 28rem) {
  .examples { justify-content: space-between; gap: 0.2rem; }
  .examples span { font-size: 0.8rem; margin: 0; }
  .examples button { padding-inline: 0.45rem; font-size: 0.82rem; }
  .inks { display: grid; grid-template-columns: repeat(4, 1fr); }
  .inks button { flex-direction: column; gap: 0.1rem; padding: 0.4rem 0 0.2rem; border-radius: 8px; }
}

@media (max-width: 23.5rem) {
  .examples span { display: none; }
}
