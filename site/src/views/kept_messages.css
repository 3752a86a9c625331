.kept { display: grid; grid-column: 1 / -1; gap: 0.4rem; padding-block: 0.6rem }

/* It's as tall without its button as with it, so the messages stay under the pointer. */
header { display: flex; gap: 0 0.8rem; align-items: center }
h2 { color: var(--dark-gold); line-height: 1.8rem }
p { color: var(--faded); font-size: 0.9rem; font-style: italic }

ul {
  display: grid;
  grid-template-columns: repeat(4, minmax(0, 1fr));
  gap: 0.4rem;
  margin: 0;
  padding: 0;
  list-style: none;
}

li { display: grid; margin: 0 }

.kept-message {
  display: flex;
  gap: 0.4rem;
  justify-content: space-between;
  align-items: center;
  min-height: 2.6rem;
  padding: 0.3rem 0.5rem;
  border: 1px solid var(--rule);
  border-radius: 6px;
  background: var(--paper);
  cursor: pointer;
}

.kept-message:hover { border-color: var(--dark-gold) }
.kept-message[aria-current="true"] { border-color: var(--dark-gold); box-shadow: 0 0 0 2px var(--gold) }
.replaceable { border-style: dashed; border-color: var(--dark-gold) }
.text { font: 700 0.85rem/1.2 var(--font-letters); text-align: start; white-space: normal; overflow-wrap: anywhere }

@media (max-width: 64rem) {
  ul { grid-template-columns: repeat(2, minmax(0, 1fr)) }
}

@media (max-width: 50rem) {
  header { flex-wrap: wrap; justify-content: space-between }
  p { order: 1; flex-basis: 100%; font-size: 0.85rem }
}

@media (max-width: 34rem) {
  ul { grid-template-columns: minmax(0, 1fr) }
}
