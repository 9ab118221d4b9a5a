.pendulum-0 { --metal: #e9b44c; }
.pendulum-1 { --metal: #4fc3bd; }
.pendulum-2 { --metal: #f0836a; }

path { fill: none; stroke-linejoin: round; }

.linkage .orbit { stroke: var(--metal); stroke-opacity: 0.8; }
.linkage .arm { stroke: var(--metal); stroke-linecap: round; }
.linkage .joint { fill: var(--metal); }
.linkage .nib { stroke-opacity: 0.25; }

/* The top border is the beam that the pendulums hang from. */
section.rack {
  grid-auto-flow: column;
  grid-auto-columns: minmax(0, 1fr);
  gap: 1rem;
  min-height: 13.5rem;
  border-top: 5px solid #8a6c35;
  border-radius: 3px;
  transition: opacity 0.3s;
}

.rack.waiting { opacity: 0.3; }
.rack > p { place-self: center; color: var(--muted-foreground); }

.pendulum { display: grid; justify-items: center; align-content: start; }
.pendulum svg { display: block; height: 7.75rem; max-width: 100%; }
.pendulum .first-orbit { stroke: var(--metal); stroke-width: 8; stroke-opacity: 0.25; }
.pendulum .orbit { stroke: var(--metal); stroke-width: 12; stroke-opacity: 0.7; }
.rod { stroke: #d8cdb8; stroke-width: 14; }
.hook { fill: #8a6c35; }
.bob { fill: var(--metal); }
.glint { fill: #fff; opacity: 0.55; }

h3 { margin: 0.1rem 0 0.15rem; font: 600 0.9rem var(--font-sans); color: var(--metal); }
dl { display: block; width: min(100%, 7.25rem); margin: 0; font-size: 0.87rem; line-height: 1.4; }
dl > div { display: flex; justify-content: space-between; }
dt { color: var(--muted-foreground); font-weight: 400; }
dd { margin: 0; font-variant-numeric: tabular-nums; }
