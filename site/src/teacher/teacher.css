.teacher {
  display: grid;
  grid-template-columns: minmax(0, 1fr);
  gap: 1.1rem;
  padding: 1.5rem max(1rem, 50% - 35rem) 3rem;
}

h1 { margin: 0; }
.teacher :global([role="tablist"]) { flex-wrap: wrap; row-gap: 0; }
