/* The outline is a chakana, the stepped cross of Andean weaving. */
.emblem {
  display: grid;
  flex: none;
  place-items: center;
  width: 2.8rem;
  height: 2.8rem;
  clip-path: polygon(
    32% 0, 68% 0, 68% 16%, 84% 16%, 84% 32%, 100% 32%, 100% 68%, 84% 68%, 84% 84%, 68% 84%,
    68% 100%, 32% 100%, 32% 84%, 16% 84%, 16% 68%, 0 68%, 0 32%, 16% 32%, 16% 16%, 32% 16%
  );
  background: color-mix(in srgb, var(--dye) 16%, transparent);
  color: var(--muted-foreground);
  font-size: 1.4rem;
  font-weight: 700;
  transition: background 0.8s, color 0.8s;
}

.filled { background: var(--dye); color: white; }
.emblem-trial_guess { --dye: #6b3fa8; }
.emblem-subtraction { --dye: var(--teal); }
.emblem-zero { --dye: var(--cochineal); }
.emblem-large_remainder { --dye: #bf5b0d; }
.emblem-product { --dye: #2a5cb8; }
