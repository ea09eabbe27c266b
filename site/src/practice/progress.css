.skills {
  display: flex;
  flex-wrap: wrap;
  justify-content: center;
  gap: 1rem;
  margin: 0;
  padding: 0.5rem 0.7rem 1.5rem;
  list-style: none;
}

li {
  display: grid;
  justify-items: center;
  gap: 0.2rem;
  width: clamp(5.8rem, 12vw, 9rem);
  margin: 0;
  font-size: 0.85rem;
  font-weight: 600;
}
