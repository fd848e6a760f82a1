.report {
  display: grid;
  grid-template-columns: 2fr 3fr;
  align-items: start;
  gap: 1.5rem 2rem;
  padding: 1.25rem 0 2rem;
  border-top: 1px solid var(--ink);
  outline: none;
}

footer {
  display: flex;
  flex-wrap: wrap;
  align-items: center;
  gap: 0.5rem 1.5rem;
  margin-top: 1rem;
  padding-top: 0.9rem;
  border-top: 1px solid var(--ink);
}

.up-next { flex: 1 1 14rem; margin: 0 }

@media (max-width: 60rem) {
  .report { grid-template-columns: 1fr }
}
