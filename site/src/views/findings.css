.findings { display: flex; flex-wrap: wrap; align-content: start; gap: 0.75rem 1.5rem }

h2 { flex: 0 0 100%; margin: 0; font-size: 1.25rem }

ul { flex: 1 1 12rem; margin: 0; padding: 0; list-style: none }
li { margin: 0 0 0.8rem }
b { display: block; font: 600 1.05rem/1.4 var(--font-heading) }

.stray { padding-left: 0.6rem; border-left: 3px solid var(--marked) }
.stray b { font-size: 0.95rem }
