/* The page is no wider than lets both figures and their controls fit the window's height. */
.page {
  max-width: clamp(60rem, (100dvh - 15.5rem) * 2.36, 110rem);
  margin: 0 auto;
  background: none;
  padding: 0 1.25rem 3rem;
}

header {
  display: flex;
  flex-wrap: wrap;
  align-items: center;
  gap: 0.25rem 1.25rem;
  padding: 0.7rem 0;
  border-bottom: 3px double var(--ink);
}

h1 { margin: 0 auto 0 0; font-size: 1.6rem }

/* These are the two pictures' widths at the same height. */
.figures { display: grid; grid-template-columns: 60fr 44fr; gap: 0.5rem 1rem; align-items: end }

figure { min-width: 0; margin: 0 }

figcaption { margin: 0 0 0.3rem; color: var(--ink); font: italic 0.95rem var(--font-heading) }
figcaption b { margin-right: 0.3em; font-style: normal }

@media (max-width: 44rem) {
  .page { padding-inline: 0.75rem }
  h1 { font-size: 1.25rem }
  .figures { grid-template-columns: 1fr }
  figcaption { font-size: 0.85rem }
}
