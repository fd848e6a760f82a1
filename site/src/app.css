/* The page is no wider than lets both figures and their controls fit the window's height. */
.page {
  max-width: clamp(60rem, (100dvh - 15.5rem) * 2.36, 110rem);
  min-height: 100dvh;  /* So it hears a press that comes below a short screen. */
  margin: 0 auto;
  background: none;
  padding: 0 1.25rem 3rem;
}

header {
  display: grid;
  grid-template-columns: 1fr;
  grid-auto-flow: column;
  align-items: center;
  gap: 0.25rem 1.25rem;
  padding: 0.7rem 0;
  border-bottom: 3px double var(--ink);
}

h1 { grid-area: 1 / 1; margin: 0; font-size: 1.6rem }

/* The wait is usually too short to mention. */
.opening { margin-top: 2rem; animation: fade-in 0.3s 0.4s backwards }

@media (max-width: 44rem) {
  .page { padding-inline: 0.75rem }
  h1 { font-size: 1.25rem }
  header { gap: 0 0.5rem; padding: 0.25rem 0 }
  header button { grid-area: 1 / 2 / span 2 }
  header :global(.level) { grid-area: 2 / 1; font-size: 0.85rem }
}
