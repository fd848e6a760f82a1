.manual { width: 46rem; max-width: calc(100vw - 1rem); background: var(--paper) }

.contents { display: flex; align-items: center; justify-content: space-between; gap: 0.5rem }

p { margin: 0.3rem 0 }

@media (max-width: 44rem) {
  .manual { padding: 0.75rem }
  .contents :global(button) { padding-inline: 0.4rem; font-size: 0.8rem }
}
