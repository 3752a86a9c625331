/* The tray is as tall with no ideas as with eight, so that the page never jumps as they come and go. */
.tray {
  display: grid;
  grid-template: "aims ideas more" / auto minmax(0, 1fr) auto;
  gap: 0.3rem 0.5rem;
  align-items: center;
  padding-top: 0.5rem;
  border-top: 1px solid var(--rule);
}

.aims { grid-area: aims; display: grid; gap: 0.3rem 1rem }
.more { grid-area: more }

label {
  position: relative;
  display: flex;
  gap: 0.4rem;
  align-items: center;
  min-height: 2.1rem;
  margin: 0;
  font-size: 0.9rem;
  white-space: nowrap;
}

label.monday_word { --primary: var(--plum) }

/* A click on a label would move the focus to its switch, so the switch itself covers the label. */
input::after { content: ""; position: absolute; inset: 0; cursor: pointer }

.ideas {
  grid-area: ideas;
  display: grid;
  grid-template: repeat(2, 2.5rem) / repeat(4, minmax(0, 1fr));
  gap: 0.3rem;
}

p { grid-area: 1 / 1 / -1 / -1; align-self: center; color: var(--faded); font-style: italic; line-height: 1.2; text-align: center }

.idea {
  container-type: inline-size;
  position: relative;
  display: grid;
  gap: 0;
  place-content: center;
  justify-items: center;
  width: auto;
  min-width: 0;
  min-height: 0;
  padding: 0 2px;
  border: 1px solid var(--rule);
  border-radius: 6px;
  background: #fffbf0;
  font: 700 0.95rem/1.15 var(--font-letters);
  white-space: nowrap;
  cursor: pointer;
}

.idea:hover { border-color: var(--dark-gold); background: var(--gold) }
.idea:has(.key) { border-color: var(--teal) }
.monday_word .idea { color: var(--plum); background: var(--pale-plum) }

/* Long words shrink to fit, and hers may wrap. A typewriter's letter is about 0.6em wide. */
.mine { font-size: min(0.95rem, 160cqw / var(--letters)) }

.hers {
  min-height: 1em;
  color: var(--teal);
  font-size: clamp(0.6rem, 160cqw / max(1, var(--letters)), 0.72rem);
  line-height: 1;
  text-align: center;
  white-space: normal;
  overflow-wrap: anywhere;
}

.key {
  position: absolute;
  inset: -0.4rem -0.2rem auto auto;
  display: grid;
  padding: 0.12rem;
  border-radius: 50%;
  color: var(--paper);
  background: var(--teal);
}

.key :global(svg) { width: 0.8rem; height: 0.8rem; stroke-width: 2.5 }

/* The board is narrow on a phone, and again where the side panels have just come beside it. */
@media (max-width: 40rem), (50rem < width <= 64rem) {
  .tray { grid-template: "aims more" "ideas ideas" / minmax(0, 1fr) auto; padding-top: 0.2rem }
  .aims { display: flex }
}
