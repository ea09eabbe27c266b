.stack { outline: 0; }

.lesson {
  display: grid;
  grid-template-columns: 3fr 2fr;
  align-items: start;
  gap: 0.9rem 1.5rem;
  padding: 1.1rem;
  border-radius: var(--radius);
  background: var(--card);
  box-shadow: var(--lift);
  break-inside: avoid;
}

header { grid-column: 1 / -1; }
header h2 { flex: 1 1 11rem; font-size: 1.25rem; }
ul { display: grid; gap: 0.7rem; margin: 0; padding: 0; list-style: none; }

li {
  display: flex;
  align-items: center;
  gap: 0.75rem;
  margin: 0;
  padding-inline-start: 0.2rem;
  overflow-wrap: anywhere;
}

li p { margin: 0; }
li small { white-space: nowrap; }

.board {
  padding: 0.7rem 1rem;
  border: 4px solid #b98a55;
  border-radius: 8px;
  background: #24443a;
  color: #f3f1e4;
  font-size: 0.95rem;
  print-color-adjust: exact;
}

.board h3 { color: var(--maize); font-size: 0.9rem; }

.last-explained {
  display: grid;
  gap: 0.4rem;
  width: min(100%, 34rem);
  margin-inline: auto;
  padding: 1.1rem;
  border: 1px dashed var(--border);
  border-radius: var(--radius);
}

.last-explained h2 { margin: 0; font-size: 1.05rem; }
.last-explained p { margin: 0 0 0.4rem; }
.last-explained button { flex: none; }
.last-explained, .last-explained h2 { scroll-margin-block: 1.1rem; }

/* It reaches a little beyond the button, since a finger doesn't land twice on the same pixel. */
.cover {
  position: fixed;
  z-index: 10;
  box-sizing: content-box;
  margin: -0.75rem;
  padding: 0.75rem;
  user-select: none;
}

@media (width < 46rem) {
  .lesson { grid-template-columns: 1fr; }
}
