.choices { display: grid; grid-template-columns: repeat(5, minmax(0, 1fr)); gap: 0.4rem; min-height: 6rem; }
p { grid-column: span 4; align-self: center; margin: 0; color: var(--muted-foreground); }

button {
  display: grid;
  justify-items: center;
  gap: 0;
  padding: 0.2rem 0 0.3rem;
  border: 1px solid #ffffff1a;
  border-radius: 8px;
  background: #ffffff08;
  color: var(--muted-foreground);
  font-size: min(0.82rem, 3.1vw);
  text-align: center;
  white-space: normal;
}

button:hover { color: var(--foreground); }
button[aria-pressed="true"] { border-color: var(--brass); background: #e2b45c1c; color: var(--brass); }

svg { width: 4.2rem; max-width: 100%; height: 4.2rem; }
path { fill: none; stroke: currentColor; stroke-width: 0.7; vector-effect: non-scaling-stroke; }
span { font-weight: 600; }
