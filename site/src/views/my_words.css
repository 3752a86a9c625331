.my-words { display: grid; grid-column: 1 / -1; gap: 0.5rem; padding-block: 0.6rem; outline: none }

header { display: flex; gap: 0.2rem 0.8rem; align-items: center }
h2 { color: var(--dark-gold); white-space: nowrap }
form { display: flex; flex: 0 1 17rem; flex-direction: row; gap: 0.4rem; min-width: 0; margin: 0 }
form button { align-self: stretch; height: auto }
input { flex: 1; width: 0; font: 700 1rem var(--font-letters) }
p { color: var(--faded); font-size: 0.9rem; font-style: italic }
.refusal { color: var(--red) }

/* A column has room for twelve letters and their button. */
ul {
  display: grid;
  grid-template-columns: repeat(auto-fill, minmax(min(12rem, 100%), 1fr));
  gap: 0.3rem 0.4rem;
  margin: 0;
  padding: 0;
  list-style: none;
}

li {
  display: flex;
  justify-content: space-between;
  align-items: center;
  margin: 0;
  padding-inline-start: 0.5rem;
  border: 1px solid var(--rule);
  border-radius: 6px;
}

.own-word { font: 700 0.9rem var(--font-letters) }

@media (max-width: 50rem) {
  header { flex-wrap: wrap; justify-content: space-between }
  form { flex: 1 1 0; max-width: 20rem }
  p { flex-basis: 100%; font-size: 0.85rem }
}
