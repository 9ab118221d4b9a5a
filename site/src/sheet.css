.sheet {
  position: relative;
  aspect-ratio: 1;
  border-radius: 6px;
  overflow: hidden;
  box-shadow: 0 0 0 1px var(--brass-dim), 0 24px 60px -20px #000;
  transition: background-color 0.3s;
  user-select: none;
  -webkit-user-select: none;
}

.sheet > svg {
  position: absolute;
  inset: 0;
  width: 100%;
  height: 100%;
  will-change: transform;
}

#paper { cursor: crosshair; touch-action: none; }

/* What is on the paper comes and goes, so a press has to land on the paper itself. */
#paper > * { pointer-events: none; }

path { fill: none; stroke-linejoin: round; }
.hand { stroke-linecap: round; }
.fingertip { opacity: 0.35; }

.label {
  position: absolute;
  inset: auto 0 2%;
  width: fit-content;
  margin: 0 auto;
  padding: 0.4rem 1rem;
  border-radius: 2rem;
  background: var(--brass);
  color: #1c1508;
  font-size: min(1rem, 3.4vw);
  font-weight: 600;
  pointer-events: none;
}

.label.warning { max-width: 96%; background: var(--coral); text-align: center; }

/* A high-contrast theme would paint over the paper and not its ink. It may still color a label. */
@media (forced-colors: active) {
  .sheet { forced-color-adjust: none; box-shadow: none; outline: 2px solid CanvasText; }
  .label { forced-color-adjust: auto; }
}
