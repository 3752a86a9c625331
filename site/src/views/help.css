.help { width: 36rem; max-width: calc(100vw - 1rem); padding: 1.2rem 1.4rem }
.help[open] { display: grid; gap: 0.8rem }
h2 { font-size: 1.5rem; font-weight: 400; outline: none }
p, li { color: var(--pen); line-height: 1.3 }
ul { display: grid; gap: 0.4rem; margin: 0; padding-inline-start: 1.1rem }
li { margin: 0 }

button { margin: 0 }

.example { display: grid; grid-template-columns: auto auto; gap: 0.4rem 1rem; place-content: center; align-items: center; margin: 0 }
.example dt { margin: 0; color: var(--reader) }
.example dd { margin: 0; font: 700 1.4rem var(--font-letters) }
.ribbon { padding: 0.05em 0.35em; border-radius: 1em; background: var(--gold) }
.line { margin-inline-start: 0.35em; border-bottom: 3px solid var(--teal) }
b { color: var(--plum) }
