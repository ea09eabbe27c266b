.teacher { display: grid; grid-template-columns: minmax(0, 1fr); gap: 0.8rem; padding: 1.5rem max(1rem, 50% - 31rem) 3rem; }
