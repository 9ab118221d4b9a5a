.examples { display: flex; flex-wrap: wrap; align-items: center; gap: 0.35rem; }
.examples span { margin-right: auto; font-size: 0.9rem; }
.examples button { padding-inline: 0.6rem; border-radius: 1rem; }
