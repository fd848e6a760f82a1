.manual { width: 46rem; max-width: calc(100vw - 1rem); background: var(--paper) }

.contents { display: flex; align-items: center; justify-content: space-between; gap: 0.5rem }

p { margin: 0.3rem 0 }
