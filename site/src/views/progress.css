h2 { margin: 0; font-size: 1.25rem }
p { margin: 0 }
ul, ol { margin: 0.5rem 0 0; padding: 0; list-style: none }
li { margin: 0 }

.level { display: flex; align-items: center; gap: 0.6rem }
.rungs { display: flex; align-items: end; gap: 2px; height: 1.2rem }
.rungs span { width: 6px; border: 1px solid var(--ink) }
.rungs .reached { background: var(--ink) }

.habits li { display: flex; align-items: center; gap: 0.35rem; padding: 0.4rem 0; border-top: 1px solid var(--rule) }
.habits b { margin-right: auto; font-weight: 400 }
.habits .muted { margin-left: 0.5rem }

.tally { width: 0.85rem; height: 0.85rem; border: 1px solid var(--muted-foreground) }
.seen { border-color: var(--marked); background: var(--marked) }

.logbook { padding-top: 1rem; border-top: 1px solid var(--ink) }
header { display: flex; align-items: center; justify-content: space-between; gap: 1rem }

ol { display: grid; grid-template-columns: repeat(auto-fill, minmax(min(13rem, 40vw), 1fr)); gap: 1rem }
svg { display: block; width: 100%; margin-bottom: 0.3rem; border: 1px solid var(--ink) }
ol b { margin-right: 0.6em }
