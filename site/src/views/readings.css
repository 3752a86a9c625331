.readings { display: grid; gap: 0.6rem }
.reading + .reading { padding-top: 0.6rem; border-top: 1px solid var(--rule) }
.mondays { --reader: var(--plum) }

header {
  display: flex;
  gap: 0.5rem;
  justify-content: space-between;
  align-items: center;
  color: var(--reader);
}

.reach {
  display: flex;
  gap: 0.25rem;
  align-items: center;
  font-size: 0.9rem;
  font-style: italic;
}

.words {
  min-height: 1.9rem;
  font: 700 1.15rem/1.9rem var(--font-letters);
  word-spacing: -0.3em;
}

.writer .word { padding: 0.05em 0.3em; border-radius: 1em; background: var(--ribbon) }
.traveler .word { margin-inline: 0.2em; border-bottom: 3px solid var(--teal) }
.leftover { color: var(--faded); overflow-wrap: anywhere }
.stuck .reach { color: var(--red) }
.stuck .leftover { color: var(--red); text-decoration: underline wavy 1px; text-underline-offset: 0.25em }
.skipped { color: var(--plum) }

.slots { display: flex; gap: 0.3rem; margin-top: 0.25rem }

.slot {
  display: grid;
  place-items: center;
  width: 2.1rem;
  height: 2.1rem;
  border: 1px dashed var(--plum);
  border-radius: 4px;
  color: var(--plum);
  background: var(--pale-plum);
  font: 700 1.2rem var(--font-letters);
}

.slot:disabled { opacity: 1; cursor: default }
.is-word .slot { border-style: solid; color: var(--paper); background: var(--plum) }

@media (max-width: 34rem) {
  .readings { gap: 0.35rem }
  .reading + .reading { padding-top: 0.35rem }
  .words { min-height: 1.5rem; font-size: 0.95rem; line-height: 1.5rem }
}
