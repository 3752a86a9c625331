.board { display: grid; grid-template-columns: minmax(0, 1fr); gap: 0.4rem }

footer { display: flex; gap: 0.2rem; align-items: center }
footer button { gap: 0.25rem; padding-inline: 0.4rem }

/* The pen shows the focus, by blinking. Where there's no pen, a frame does. */
#calendar { outline: none; cursor: pointer }
#calendar:focus :global(.pen) { stroke-width: 4 }
#calendar:focus :global(.caret) { animation: blink 1.1s steps(1) infinite }
#calendar:focus :global(.focus-mark) { display: inline }

/* It has room for two lines, so that the page keeps its height as the line changes. */
#pen { flex: 1; align-content: center; min-height: 2.3em; color: var(--faded); font-style: italic; line-height: 1.15 }

footer [aria-pressed="true"] { background: var(--gold) }
#pen strong { color: var(--teal) }
.loss { color: var(--red) }

@keyframes blink {
  50% { opacity: 0 }
}

/* The board is narrow on a phone, and again where the side panels have just come beside it. */
@media (max-width: 40rem), (50rem < width <= 64rem) {
  footer { flex-wrap: wrap; justify-content: center }
  #pen { flex-basis: 100%; font-size: 0.85rem; text-align: center }
}
