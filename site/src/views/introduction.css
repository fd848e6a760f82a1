.introduction {
  display: grid;
  grid-template-columns: repeat(auto-fit, minmax(15rem, 1fr));
  gap: 1rem 3rem;
  margin: 0;
  padding: 0.6rem 0 0 1.25rem;
  border-top: 1px solid var(--ink);
  color: var(--muted-foreground);
}

li { margin: 0 }
h2, li::marker { margin: 0; color: var(--ink); font: 600 1.05rem/1.4 var(--font-heading) }
