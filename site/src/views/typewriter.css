.typewriter {
  position: sticky;
  bottom: 0;
  display: none;
  gap: 5px;
  margin: 0 calc(-1 * var(--margin)) calc(-1 * var(--margin));
  padding: 7px 3px calc(7px + env(safe-area-inset-bottom));
  border-top: 2px solid #b58a35;
  background: #0d1b20;
  user-select: none;
}

@media (any-pointer: coarse), (max-width: 50rem) {
  .typewriter { display: grid }
}

.away { visibility: hidden }

.keys { display: flex; gap: 3px; justify-content: center }

button {
  display: grid;
  place-items: center;
  width: min(10% - 3px, 3.2rem);
  min-width: 0;
  height: 2.5rem;
  min-height: 0;
  padding: 0;
  border: 2px solid #b58a35;
  border-radius: 1.25rem;
  color: var(--pen);
  background: var(--paper);
  font: 700 1.15rem var(--font-letters);
  touch-action: manipulation;
}

button:active { background: var(--gold); translate: 0 2px }
.broad { width: min(15% - 3px, 4.8rem); background: var(--gold) }
