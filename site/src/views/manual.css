.manual-page {
  padding: 1rem clamp(0.9rem, 3vw, 1.75rem) 1.25rem;
  border: 1px solid var(--ink);
  background: #fffdf7;
  box-shadow: 4px 4px 0 var(--rule);
}

header { display: flex; justify-content: space-between; padding-bottom: 0.3rem; border-bottom: 1px solid var(--ink) }

h2 { margin: 0.8rem 0 0; font-size: 1.6rem; text-align: center }

.advice { margin: 0; font: 1.08rem/1.45 var(--font-heading) }
.advice::first-letter { margin-right: 0.15em; font-weight: 700; initial-letter: 2 }
