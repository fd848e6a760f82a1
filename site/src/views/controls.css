.controls {
  display: flex;
  flex-wrap: wrap;
  align-items: center;
  justify-content: space-between;
  gap: 0.5rem 1.5rem;
  padding: 0.75rem 0;
}

p { margin: 0 }
.prompt { font: 600 1.2rem/1.3 var(--font-heading) }

/* On a phone the figures fill the screen, so the buttons come straight after them. */
@media (max-width: 44rem) {
  .controls { padding-top: 0.4rem }
  .row { order: -1; flex: 1 0 100%; justify-content: space-between }
}
