.machine { display: flex; gap: 0.4rem; align-items: end; padding: 0; cursor: pointer }
.label { display: grid; padding-bottom: 0.3rem; color: var(--teal); font-weight: 700; line-height: 1.1; text-align: end }
small { color: var(--faded); font-style: italic; font-weight: 400 }
svg { flex: none; width: 8rem; height: auto; overflow: visible }

.cabinet { fill: var(--teal); stroke: var(--pen); stroke-width: 1.5 }
.brass { fill: #d9a52f; stroke: var(--pen); stroke-width: 1.5; stroke-linejoin: round }
.window { fill: var(--paper); stroke: #d9a52f; stroke-width: 2.5 }
.teeth { fill: none; stroke: #b57a12; stroke-width: 7; stroke-dasharray: 1 }
.wheel { fill: #d9a52f }
.spokes { stroke: var(--dark-gold); stroke-width: 2.5; stroke-linecap: round }
.ticks { fill: none; stroke: var(--pen); stroke-width: 3; stroke-dasharray: 0.15 0.85 }
text { fill: var(--plum); font: 700 17px var(--font-letters); text-anchor: middle }

.needle { stroke: var(--red); stroke-width: 2; stroke-linecap: round; rotate: -50deg; transition: rotate 600ms }
.strike { stroke: var(--red); stroke-width: 3; stroke-dasharray: 48; stroke-dashoffset: 48; transition: stroke-dashoffset 600ms }
.lever { transform-origin: 128px 62px; rotate: 6deg; transition: rotate 350ms }
.lever path { stroke: var(--pen); stroke-width: 4 }
.lever circle { fill: var(--red); stroke: var(--pen); stroke-width: 1.5 }
.puff { fill: #9fb5b2; opacity: 0 }

.machine:hover .lever { rotate: 14deg }
.machine.running .lever { rotate: 55deg }
.running .needle { rotate: 60deg }
.running .strike { stroke-dashoffset: 0 }
.running .gear { animation: turn 4s linear infinite }
.running g + g > .gear { animation: turn 2.4s linear infinite reverse }
.running .puff { animation: rise 1.6s ease-out infinite }
.running .puff.later { animation-delay: 0.8s }

@keyframes turn {
  to { rotate: 360deg }
}

@keyframes rise {
  from { opacity: 0.9 }
  to { translate: -10px -24px }
}

@container (max-width: 28rem) {
  svg { width: 5rem }
  .label { max-width: 5.5rem; padding: 0; font-size: 0.8rem }
  small { display: none }
}
