.worksheet { width: 44rem; max-width: 96vw; background: white; }
.name { flex: 1; border-bottom: 1px solid; }

.problems {
  display: grid;
  grid-template-columns: 1fr 1fr;
  gap: 0.6rem;
  margin: 0;
  padding: 0;
  list-style: none;
  container-type: inline-size;
}

.problems li { position: relative; margin: 0; break-inside: avoid; }

.problems li::before {
  content: counter(list-item, lower-alpha) ".";
  position: absolute;
  top: 0.3rem;
  left: 0.5rem;
  font-size: 0.8rem;
}

.problems li :global(.sheet) {
  /* Three rows of problems and the answers have to fit on letter paper, which is shorter than A4. */
  --square: min(6.4mm, 48cqw / (var(--columns) + 1), 65mm / (var(--rows) + 1));
  border: 1px solid var(--grid);
  box-shadow: none;
  print-color-adjust: exact;
}

.answers { margin-top: 0.8rem; padding-top: 0.4rem; border-top: 1px dashed; font-size: 0.85rem; }

.answers ol {
  display: grid;
  grid-template-columns: repeat(auto-fit, minmax(11rem, 1fr));
  margin: 0;
  list-style: lower-alpha;
}

.answers li { margin: 0; }

@media print {
  .worksheet button { display: none; }
}
