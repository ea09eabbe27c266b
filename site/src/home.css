.hero, .roll { padding-inline: max(1rem, 50% - 35rem); }

.hero {
  position: relative;
  display: grid;
  grid-template-columns: 1fr 29rem;
  gap: 1.5rem;
  padding-block: 3.2rem 1.2rem;
  overflow: hidden;
  background: linear-gradient(light-dark(#cfe8f7, #16162e), light-dark(#fdf0d5, #33253f));
}

hgroup { position: relative; padding-bottom: max(7rem, 10vw); }
h1 { font-size: clamp(1.8rem, 4vw, 2.7rem); font-weight: 800; line-height: 1.1; }
hgroup p { max-width: 30rem; margin-top: 0.7rem; color: var(--foreground); font-size: 1.1rem; }

.sample {
  --square: 2.2rem;
  position: relative;
  display: grid;
  grid-template-columns: 23% 1fr;
  align-items: start;
  gap: 0.4rem;
}

.guide { align-self: end; }
.sample :global(.sheet) { rotate: 2deg; }

.roll { padding-block: 1.8rem 3rem; }
h2 { font-size: 1.5rem; }

.tiles {
  display: grid;
  grid-template-columns: repeat(auto-fill, minmax(13rem, 1fr));
  gap: 0.7rem;
  margin: 0 0 0.6rem;
  padding: 0;
  list-style: none;
}

.tiles li { margin: 0; }

.tiles a {
  display: flex;
  align-items: center;
  gap: 0.7rem;
  height: 100%;
  padding: 0.8rem;
  border-radius: var(--radius);
  background: var(--card);
  box-shadow: var(--lift);
  color: inherit;
  text-decoration: none;
  overflow-wrap: anywhere;
}

.tiles a:hover { outline: 2px solid var(--primary); }
.tiles small { display: block; color: var(--muted-foreground); }
.tiles :global(.avatar) { width: 2.7rem; height: 2.7rem; font-size: 1.1rem; }

.join {
  display: grid;
  grid-template-columns: 1fr 1fr auto;
  align-items: end;
  gap: 0.8rem;
  max-width: none;
}

.join button { align-self: end; }

.how {
  display: grid;
  grid-template-columns: repeat(auto-fit, minmax(15rem, 1fr));
  gap: 1.2rem 2rem;
  margin: 1.2rem 0 0;
  padding: 1.8rem 0 0;
  border-top: 1px solid var(--border);
  list-style: none;
}

.how li { display: flex; align-items: center; gap: 0.9rem; margin: 0; }

.how :global(svg) {
  flex: none;
  width: 3rem;
  height: 3rem;
  padding: 0.75rem;
  border-radius: 50%;
  background: var(--highlighter);
}

@media (width < 52rem) {
  .hero, .join { grid-template-columns: 1fr; }
  .hero { padding-top: 1.5rem; }
  hgroup { padding-bottom: 0; }
  .sample { --square: min(1.9rem, 5.6vw); max-width: 27rem; }
}
