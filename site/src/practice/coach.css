/* She takes the room that fit.css gives her, whatever she says. In a larger font, her words scroll. */
.coach {
  grid-area: coach;
  contain: size;
  position: relative;
  display: grid;
  grid-template: 100% / 4.2rem 1fr;
  align-items: start;
  gap: 0.7rem;
}

.speech {
  --fill: var(--card);
  max-height: 100%;
  overflow-y: auto;
  display: grid;
  align-content: start;
  gap: 0.4rem;
  padding: 0.8rem 1rem;
  border-radius: var(--radius);
  background: var(--fill);
  box-shadow: var(--lift);
}

.speech::before {
  content: "";
  position: absolute;
  grid-column: 2;
  top: 0.9rem;
  right: 100%;
  border: 0.5rem solid transparent;
  border-right-color: var(--fill);
}

.mending { --fill: light-dark(#ffe9d2, #41301f); }
.speech p { margin: 0; font-size: 0.92rem; line-height: 1.35; overflow-wrap: anywhere; }
.speech .lead { font-size: 1.15rem; font-weight: 700; line-height: 1.25; }

.trials s {
  margin-inline-start: 0.2rem;
  color: var(--pencil);
  font-size: 1.2rem;
  font-weight: 700;
}

.hopping { animation: hop 0.28s ease-out 6 alternate; }
@keyframes hop { to { translate: 0 -0.7rem; rotate: -6deg; } }
