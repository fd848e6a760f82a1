.frame { border: 1.5px solid var(--ink) }
.patch { display: block; width: 100%; background-size: 600px }
