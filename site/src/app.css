/* fit.css has the bar's height, and lowers it on a sideways phone. */
.top {
  position: relative;
  display: flex;
  align-items: center;
  gap: 0.3rem;
  padding: 0.4rem max(1rem, 50% - 35rem) calc(0.4rem + 14px);
  min-height: var(--bar);
  background: var(--card);
}

/* A woven band runs under the bar. */
.top::after {
  content: "";
  position: absolute;
  inset: auto 0 0;
  height: 14px;
  box-sizing: border-box;
  border-block: 3px solid var(--teal);
  background: conic-gradient(from 135deg at 50% 0, var(--maize) 90deg, var(--cochineal) 0) 0 0 / 16px 8px;
}

.title {
  display: flex;
  align-items: center;
  gap: 0.5rem;
  margin-inline-end: auto;
  color: var(--primary-text);
  font-weight: 700;
  text-decoration: none;
}

nav { display: flex; }
.unreadable { margin: 1rem max(1rem, 50% - 35rem); }

@media (width < 40rem) {
  .title { font-size: 0.85rem; line-height: 1.1; }
  nav a { padding-inline: 0.6rem; }
  nav span { position: absolute; width: 1px; overflow: hidden; clip-path: inset(50%); }
}
