.saving { display: flex; flex-wrap: wrap; gap: 0.5rem; }
.saving :global(button) { flex: 1 0 auto; }
