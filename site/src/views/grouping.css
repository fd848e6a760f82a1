figure { flex: 0 0 13rem; margin: 0 auto }
svg { display: block; width: 100% }

path { stroke: var(--intended); stroke-width: 0.6 }
text { fill: var(--muted-foreground); font-size: 11px; text-anchor: middle }
circle { fill: var(--fill); stroke: var(--edge) }

.rim { --fill: #fffdf7; --edge: var(--ink) }
.allowance { --fill: #dfe7f6; --edge: #9db2dd }
.beside { --fill: var(--marked); --edge: white }
.in-gap { --fill: white; --edge: var(--marked) }
.mixed-up { --fill: #f2b632; --edge: var(--ink) }
.misplaced { --fill: var(--muted-foreground); --edge: white }

figcaption { display: grid; grid-template-columns: 1fr 1fr; font-size: 0.78rem }

figcaption span::before {
  content: "";
  display: inline-block;
  width: 0.8em;
  height: 0.8em;
  margin-right: 0.4em;
  border: 1px solid var(--edge);
  border-radius: 50%;
  background: var(--fill);
}
