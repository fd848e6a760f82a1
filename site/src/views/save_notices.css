.lasting { display: flex; align-items: center; gap: 1rem; margin-top: 0.6rem; padding-block: 0.4rem }

p { margin: 0 auto 0 0 }
button { flex: none }
