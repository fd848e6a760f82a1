.heading {
  display: flex;
  flex-wrap: wrap;
  align-items: center;
  gap: 0.4rem 0.75rem;
  padding: 0.6rem 0;
}

hgroup { flex: 1 1 20rem }
h2 { margin: 0; font-size: 1.25rem; outline: none }
hgroup p { margin: 0 }
.uncounted { color: var(--marked) }

/* A flag sits on its tab's corner, so the tabs stay where they are as it comes and goes. */
.heading :global([role="tablist"]) { overflow: visible }
.heading :global([role="tab"]) { position: relative }

.flag {
  position: absolute;
  top: -0.5rem;
  right: -0.15rem;
  display: grid;
  padding: 0.15rem;
  border: 1px solid var(--paper);
  border-radius: 50%;
  background: var(--marked);
  color: white;
}

.flag :global(svg) { width: 0.7rem; height: 0.7rem; fill: currentColor }

/* These are the two pictures' widths at the same height. */
.figures { display: grid; grid-template-columns: 60fr 44fr; gap: 0.5rem 1rem; align-items: end; padding: 0 }

figure { min-width: 0; margin: 0 }

figcaption { margin: 0 0 0.3rem; color: var(--ink); font: italic 0.95rem var(--font-heading) }
figcaption b { margin-right: 0.3em; font-style: normal }

.marked, .intended { font-weight: 600; text-underline-offset: 3px }
.marked { color: var(--marked); text-decoration: underline 2px }
.intended { color: var(--intended); text-decoration: underline dashed 2px }

/* On a phone, the tabs go beside the title, to leave the height for the figures. */
@media (max-width: 44rem) {
  .heading { display: grid; grid-template-columns: 1fr auto; gap: 0.2rem 0.4rem; padding: 0.55rem 0 0.25rem }
  .heading :global([role="tab"]) { min-width: 1.9rem }
  .eyebrow { display: none }
  hgroup { display: contents }
  h2 { font-size: 1rem; line-height: 1.05 }
  .brief { grid-area: 2 / 1 / auto / -1; font-size: 0.8rem; line-height: 1.25 }

  .figures { grid-template-columns: 1fr; gap: 0.3rem }
  figcaption { margin-bottom: 0.2rem; font-size: 0.85rem }
}
