header { container-type: inline-size; display: flex; gap: 0.5rem; justify-content: space-between; align-items: center }
h2 { font-size: 2rem; font-weight: 400; white-space: nowrap }
h2 span { color: var(--faded); font-style: italic }

.postmark {
  min-width: 0;
  width: 6.4rem;
  margin: -1rem auto -1rem 0;
  fill: none;
  stroke: var(--red);
  stroke-width: 1.8;
  opacity: 0.8;
  rotate: -12deg;
  animation: thump 350ms ease-in;
}

text { fill: var(--red); stroke: none; font: 700 12px var(--font-letters); text-anchor: middle }

@keyframes thump {
  from { opacity: 0; scale: 3.5 }
}

@container (max-width: 36rem) {
  h2 { font-size: 1.7rem }
  header:has(.postmark) h2 span { display: none }
}

@container (max-width: 28rem) {
  h2 { font-size: 1.3rem }
  .postmark { width: 4.6rem }
}

/* There's no room here for September, its year and the machine. */
@container (max-width: 19rem) {
  h2 span { display: none }
}
