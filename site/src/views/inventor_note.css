.note { display: grid; gap: 0.6rem }
.message { font-size: 1.05rem; font-style: italic; line-height: 1.3 }
.message b { color: var(--teal); font: 700 1.1em var(--font-letters) }
.aside { color: var(--teal); font-size: 0.9rem; line-height: 1.2 }
.actions { display: flex; flex-wrap: wrap; gap: 0.4rem; justify-content: center }
