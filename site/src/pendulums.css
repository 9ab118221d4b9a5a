.pendulum-0 { --metal: #e9b44c; }
.pendulum-1 { --metal: #4fc3bd; }
.pendulum-2 { --metal: #f0836a; }

path { fill: none; stroke-linejoin: round; }

.linkage .orbit { stroke: var(--metal); stroke-opacity: 0.8; }
.linkage .arm { stroke: var(--metal); stroke-linecap: round; }
.linkage .joint { fill: var(--metal); }
.linkage .nib { stroke-opacity: 0.25; }

/* The top border is the beam that the pendulums hang from. */
section.rack {
  min-height: 17rem;
  border-top: 5px solid #8a6c35;
  border-radius: 3px;
  transition: opacity 0.3s;
}

.rack.waiting:not(:focus-within) { opacity: 0.3; }
.rack > p { place-self: center; color: var(--muted-foreground); }

.hooks { display: grid; grid-template-columns: repeat(3, minmax(0, 1fr)); gap: 0.5rem; }

.pendulum { position: relative; display: grid; grid-template-columns: minmax(0, 1fr); justify-items: center; gap: 3px; }
.pendulum > svg { display: block; height: 6rem; max-width: 100%; }
.pendulum .first-orbit { stroke: var(--metal); stroke-width: 8; stroke-opacity: 0.25; }
.pendulum .orbit { stroke: var(--metal); stroke-width: 12; stroke-opacity: 0.7; }
.rod { stroke: #d8cdb8; stroke-width: 14; }
.hook { fill: #8a6c35; }
.bob { fill: var(--metal); }
.glint { fill: #fff; opacity: 0.55; }

.remove { position: absolute; top: 0.2rem; right: 0; color: var(--muted-foreground); }

/* It stands where the third pendulum's readings would. */
.add {
  display: grid;
  place-content: center;
  justify-items: center;
  gap: 0.3rem;
  margin-top: 6.5rem;
  padding: 0.25rem;
  border: 1px dashed #ffffff2e;
  border-radius: 6px;
  color: var(--muted-foreground);
  font-size: 0.82rem;
  text-align: center;
  white-space: normal;
}

.add:hover { border-color: var(--brass); color: var(--brass); }

footer { display: flex; align-items: center; justify-content: space-between; gap: 0.5rem; height: 2rem; }
footer button { flex: none; }
