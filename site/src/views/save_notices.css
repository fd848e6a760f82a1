.lasting { display: flex; align-items: center; gap: 1rem; margin-top: 0.6rem; padding-block: 0.4rem }

p { margin: 0 auto 0 0 }
button { flex: none }

/* The header has no room to spare, so a notice takes the title's place. */
#stet-notices { display: grid; grid-area: 1 / 1; align-self: stretch; z-index: 1 }
#stet-notices:empty { display: none }
#stet-notices > :global(div) { display: grid }

#stet-notices :global([data-stet-notice]) {
  display: flex;
  align-items: center;
  justify-content: space-between;
  gap: 0.6rem;
  padding: 0.15rem 0.25rem 0.15rem 0.6rem;
  border-radius: var(--radius);
  background: var(--ink);
  color: var(--paper);
  font-size: 0.85rem;
  line-height: 1.2;
}

#stet-notices :global(button) { flex: none; height: 1.7rem; min-height: 0; padding: 0 0.6rem; font-size: inherit }

@media (max-width: 44rem) {
  #stet-notices { grid-row-end: span 2 }
}
