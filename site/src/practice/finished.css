.proof {
  padding: 1rem;
  border-radius: var(--radius);
  background: var(--success-soft);
  text-align: center;
}

.proof h2 {
  display: flex;
  justify-content: center;
  align-items: center;
  gap: 0.4rem;
  color: var(--success);
}

.equation { margin-block: 0.3rem; font-size: 1.5rem; font-weight: 700; }
.next { width: 100%; min-height: 3.3rem; font-size: 1.15rem; font-weight: 700; }

@media (orientation: landscape) and (width >= 35rem) and ((height < 40rem) or (width < 46rem)) {
  .stack { display: grid; grid-template-columns: 1fr 1fr; gap: 0.3rem; }
  .proof { grid-column: 1 / -1; padding: 0.3rem; font-size: 0.82rem; }
  .proof h2 { margin: 0; font-size: 1rem; }
  .proof p { margin: 0; }
  .equation { font-size: 1.15rem; }
  label { gap: 0; margin: 0; font-size: 0.82rem; }

  .next {
    align-self: end;
    height: auto;
    padding-inline: 0.4rem;
    font-size: 1rem;
    line-height: 1.1;
    white-space: normal;
  }
}
