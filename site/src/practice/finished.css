/* fit.css changes these for a sideways screen. */
.proof {
  padding: 1rem;
  border-radius: var(--radius);
  background: var(--success-soft);
  text-align: center;
}

.proof h2 {
  display: flex;
  justify-content: center;
  align-items: center;
  gap: 0.4rem;
  color: var(--success);
}

.equation { margin-block: 0.3rem; font-size: 1.5rem; font-weight: 700; }
.next { width: 100%; min-height: 3.3rem; font-size: 1.15rem; font-weight: 700; }
