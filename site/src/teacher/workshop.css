.workshop {
  display: grid;
  grid-template-columns: repeat(auto-fit, minmax(min(100%, 22rem), 1fr));
  align-items: start;
  gap: 2rem;
}

.difficulties {
  display: grid;
  grid-template-columns: repeat(auto-fit, minmax(5rem, 1fr));
  gap: 0.4rem;
}

.difficulties button {
  display: grid;
  justify-items: center;
  justify-content: center;
  align-content: start;
  gap: 0.3rem;
  padding: 0.6rem 0.1rem;
  border: 2px solid var(--border);
  border-radius: var(--radius);
  background: var(--card);
  font-size: 0.78rem;
  text-align: center;
}

.difficulties [aria-pressed="true"] { border-color: var(--primary); }

.preview { container-type: inline-size; }
.preview :global(.sheet) { --square: min(2.5rem, 100cqw / (var(--columns) + 1)); }

.why {
  padding: 0.6rem 1rem;
  border-radius: var(--radius);
  background: var(--highlighter);
  font-weight: 600;
}

/* Hidden behind a worksheet, this would still take up room and print a blank second page. */
@media print {
  .workshop:has(:global(dialog)) { height: 0; overflow: hidden; }
}
