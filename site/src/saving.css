.saving { display: flex; flex-wrap: wrap; gap: 0.5rem; }
button { flex: 1 0 auto; }
