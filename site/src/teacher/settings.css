.settings { gap: 1.6rem; }

.layouts {
  --square: 1.6rem;
  display: grid;
  grid-template-columns: repeat(auto-fit, minmax(min(100%, 18rem), 1fr));
  gap: 1rem;
}

.layouts button {
  display: grid;
  grid-template: 1fr auto / minmax(0, 1fr);
  align-items: stretch;
  gap: 0.6rem;
  padding: 0.6rem;
  border: 3px solid var(--border);
  border-radius: 1.1rem;
  font-weight: 600;
  text-align: center;
}

.layouts [aria-pressed="true"] { border-color: var(--primary); background: var(--selected); }
label { max-width: 26rem; }
