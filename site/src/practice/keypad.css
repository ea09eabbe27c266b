/* fit.css changes these for a narrow or a sideways screen. */
.keypad, .figures, .tools { display: grid; gap: 0.45rem; }
.figures { grid-template-columns: repeat(5, 1fr); }
.tools { grid-template-columns: 1fr 1.4fr 1fr; }

button {
  min-width: 0;
  height: auto;
  min-height: 3.3rem;
  padding: 0.2rem;
  touch-action: manipulation;
}

button:not(.primary) {
  border: 1px solid var(--border);
  border-bottom-width: 3px;
  background: var(--card);
}

button:not(.primary):enabled:active { background: var(--selected); }
.figures button { font-size: 1.6rem; font-weight: 700; }

.tools button {
  flex-direction: column;
  gap: 0.1rem;
  font-size: 0.82rem;
  line-height: 1.1;
  white-space: normal;
}

.hand-in { font-size: 1.15rem; font-weight: 700; }
