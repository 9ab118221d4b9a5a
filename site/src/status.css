p {
  margin: 0;
  min-height: 4.5rem;
  padding: 0.15rem 0 0.15rem 0.85rem;
  border-left: 2px solid var(--brass-dim);
}

strong { display: block; font-weight: 600; }
span { color: var(--muted-foreground); }

.refused { border-color: var(--coral); }
.refused strong { color: var(--coral); }
