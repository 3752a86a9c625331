svg {
  display: block;
  width: 100%;
  overflow: visible;
  user-select: none;
}

.weekday {
  fill: var(--faded);
  font-size: 15px;
  font-weight: 700;
  letter-spacing: 2px;
  text-anchor: middle;
  text-transform: uppercase;
}

.place { transform-origin: 50px 0; transition: transform 700ms cubic-bezier(0.6, 0, 0.2, 1) }
.folded .place { transform: translateX(-50px) }
.folded .sunday { transform: translateX(50px) }
.folded .monday { transform: scaleX(0) }

.tile { fill: #fffbf0; stroke: var(--rule) }
.date { fill: var(--faded); font-size: 14px }
.monday .tile { fill: var(--pale-plum) }
.monday text { fill: var(--plum) }

.writing, .date { pointer-events: none }
.pen, .caret { fill: none; stroke: var(--pen); stroke-width: 2 }
.caret { stroke-width: 3 }
.focus-mark { display: none; fill: none; stroke: var(--pen); stroke-width: 3 }
.pointer { fill: var(--pen) }

.letter {
  fill: var(--pen);
  font: 700 38px var(--font-letters);
  text-anchor: middle;
  transform-origin: 50px 44px;
  animation: strike 140ms ease-out;
}

.ribbon { fill: var(--ribbon); transition: fill 700ms }

.line, .hop {
  fill: none;
  stroke: var(--teal);
  stroke-width: 5;
  stroke-linecap: round;
}

.hop { stroke-width: 4; stroke-dasharray: 0.1 8.4 }

.blot { fill: #b3261e14; stroke: var(--red); stroke-width: 1.5; stroke-dasharray: 5 4 }
.squiggle { fill: none; stroke: var(--red); stroke-width: 2.5; stroke-linecap: round }

.flag {
  fill: var(--reader);
  stroke: var(--reader);
  stroke-width: 2;
  stroke-linecap: round;
  stroke-linejoin: round;
}

@keyframes strike {
  from { opacity: 0; transform: scale(1.6) }
}

/* The whole drawing shrinks on a phone, so its small print has to grow. */
@media (max-width: 34rem) {
  .weekday { font-size: 21px }
  .date { font-size: 19px }
  .letter { font-size: 44px; translate: 0 2px }
}
