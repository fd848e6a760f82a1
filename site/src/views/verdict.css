.verdict { display: flex; flex-wrap: wrap; align-items: center; gap: 0.5rem 1.25rem; padding: 0.75rem 0 }

p { margin: 0 }

.summary { flex: 1 1 14rem; outline: none }
.result { font: 1.2rem/1.3 var(--font-heading) }

.stamp {
  padding: 0.3rem 0.7rem;
  border: 4px double;
  border-radius: 6px;
  color: var(--marked);
  font-weight: 800;
  letter-spacing: 0.12em;
  text-transform: uppercase;
  rotate: -5deg;
  animation: stamp 0.25s 1.6s ease-in backwards;
}

.passed { color: #1f7146 }
.practice { color: var(--muted-foreground) }

@media (max-width: 44rem) {
  .summary { font-size: 0.875rem }
  .result { font-size: 1.05rem }
}

@keyframes stamp {
  from { scale: 2; opacity: 0 }
}
