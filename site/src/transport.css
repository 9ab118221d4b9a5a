.transport { display: flex; align-items: center; gap: 0.5rem; margin-top: 0.75rem; }
input { flex: 1; min-width: 0; }

/* Its label changes, and the slider shouldn't move when it does. */
.play { width: 6.75rem; justify-content: start; }

@media (max-width: 30rem) {
  .transport { flex-wrap: wrap; justify-content: space-between; gap: 0.25rem; }
  input { order: -1; flex-basis: 100%; }
}
