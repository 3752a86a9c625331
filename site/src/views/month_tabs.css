.months { display: flex; gap: 0.25rem; border: 0; box-shadow: none }

.months :global([role="tab"]) {
  position: relative;
  flex: 1 0 2.9rem;
  justify-content: center;
  height: auto;
  padding: 0.3rem 0 0.45rem;
  border: 0;
  border-radius: 4px;
  color: var(--on-desk);
  background: #ffffff12;
  box-shadow: none;
}

.months :global([role="tab"]:hover) { background: #ffffff26 }
.months :global([role="tab"][aria-selected="true"]) { color: var(--pen); background: var(--paper) }
.months :global([role="tab"]:focus-visible) { outline: 3px solid #d9a52f; outline-offset: -3px }

.month { display: grid; gap: 0.15rem; justify-items: center; line-height: 1.2 }
.dots { display: flex; gap: 3px }
.dot { width: 8px; height: 8px; border-radius: 50%; background: #8886 }
.earned.delivered { background: #d9a52f }
.earned.monday_word { background: #d174ac }
.earned.secret_word { background: #3db5a8 }

@media (max-width: 50rem) {
  .months { gap: 2px }
  .months :global([role="tab"]) { flex: 1 1 0; min-width: 0; font-size: 0.72rem }
  .dots { gap: 2px }
  .dot { width: 5px; height: 5px }
}
