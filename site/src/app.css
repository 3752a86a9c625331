.page {
  --margin: 1rem;

  display: grid;
  grid-template-columns: minmax(0, 1fr);
  gap: 0.8rem;
  max-width: 68rem;
  margin: 0 auto;
  padding: var(--margin);
  color: var(--on-desk);
  background: none;

  /* A stamp lands from three times its size, and a phone would widen the page for good to show it. */
  overflow-x: clip;
}

.masthead {
  display: flex;
  gap: 0.2rem 1.5rem;
  align-items: center;
}

h1 {
  font-size: 2.3rem;
  font-weight: 400;
  line-height: 1.1;
  white-space: nowrap;
}

h1 span {
  color: var(--gold);
  font-style: italic;
}

.masthead p {
  max-width: 26rem;
  margin-inline-end: auto;
  line-height: 1.25;
}

.desk {
  display: grid;
  grid-template-columns: minmax(0, 8fr) minmax(0, 5fr);
  gap: 1rem;
  align-items: start;
  padding: 0;
}

.help { display: flex; gap: 0.3rem; align-items: center; color: var(--on-desk); white-space: nowrap }
.help:hover { color: var(--gold) }
.tally { color: var(--gold); white-space: nowrap }

@media (max-width: 50rem) {
  .page { --margin: 0.5rem; gap: 0.5rem }
  .masthead { flex-wrap: wrap; column-gap: 0.6rem }
  .help span { position: absolute; width: 1px; height: 1px; overflow: hidden; clip-path: inset(50%) }
  .masthead p { order: 1; flex-basis: 100%; max-width: none; font-size: 0.85rem }
  .tally { font-size: 0.85rem }
  h1 { margin-inline-end: auto; font-size: 1.45rem }
  .desk { grid-template-columns: minmax(0, 1fr); gap: 0.5rem }
}
