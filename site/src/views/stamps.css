.stamps {
  display: grid;
  grid-template-columns: repeat(3, 1fr);
  gap: 0.4rem;
  margin: 0;
  padding: 0;
  list-style: none;
}

li { display: grid; justify-items: center; align-content: start; margin: 0; text-align: center }
strong { font-size: 0.9rem; line-height: 1.4 }
small { color: var(--faded); font-size: 0.8rem; line-height: 1.1 }
svg { width: 3.2rem }

/* A reason takes the place of the task, and there's room for the longest, so nothing shifts. */
.unfinished small { min-height: 3.3em }
.prospect { margin-bottom: 0.15rem; color: var(--faded); font-size: 0.85rem; font-style: italic; line-height: 1.2 }
.possible { color: var(--teal) }
.ruled-out { color: var(--red) }

.delivered { --dye: #b57a12; --tilt: -5deg }
.monday_word { --dye: var(--plum); --tilt: 3deg }
.secret_word { --dye: var(--teal); --tilt: -2deg }

.face { fill: #e9dfc5 }
.perforations { fill: none; stroke: var(--paper); stroke-width: 5; stroke-linecap: round; stroke-dasharray: 0 8 }
.engraving { fill: none; stroke: #ab9c7a; stroke-linecap: round; stroke-linejoin: round }

.earned svg { rotate: var(--tilt); animation: stick 450ms ease-in }
.earned .face { fill: var(--dye) }
.earned .engraving { stroke: var(--paper) }

.small-stamps { display: flex }
.small-stamps svg { display: block; width: 1.5rem; animation: none }

@keyframes stick {
  from { opacity: 0; scale: 3; rotate: 25deg }
}
