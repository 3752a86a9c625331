.tray {
  display: flex;
  flex-wrap: wrap;
  gap: 0.3rem;
  align-items: center;
  min-height: 3.4rem;
  padding-top: 0.5rem;
  border-top: 1px solid var(--rule);
}

p { color: var(--faded); font-style: italic }

.idea {
  display: grid;
  flex: 1 0 auto;
  justify-items: center;
  width: auto;
  max-width: 9rem;
  padding: 0.25rem 0.45rem;
  border: 1px solid var(--rule);
  border-radius: 6px;
  background: #fffbf0;
  font: 700 0.95rem/1.2 var(--font-letters);
  cursor: pointer;
}

.idea:hover { border-color: var(--dark-gold); background: var(--gold) }
.hers { min-height: 1.2em; color: var(--teal); font-size: 0.72rem }

/* One row that scrolls leaves the readings in sight. */
@media (max-width: 34rem) {
  .tray { flex-wrap: nowrap; overflow-x: auto }
  .tray button { flex-shrink: 0 }
  .tray .icon { order: -1 }
}
