.roster :global(select) { width: 7.5rem; }
.note { margin-top: 1rem; font-size: 0.9rem; }
