.place { position: relative; }

.place-product::before {
  content: "−";
  position: absolute;
  right: 100%;
  width: var(--square);
  text-align: center;
}

.place-product::after {
  content: "";
  position: absolute;
  inset: auto 0 0;
  border-bottom: var(--ruling);
}

.box {
  position: absolute;
  inset: 0;
  display: block;
  width: 100%;
  min-height: 0;
  padding: 0;
  border: 0;
  outline: 0;
  background: none;
  isolation: isolate;
  color: var(--pencil);
  font: inherit;
  text-align: right;
  white-space: nowrap;
}

.place-digit .box { color: var(--primary-text); }

/* The edge is drawn around the room for the figures. On small squares it's thinner and further out,
   so that the room is still taller than they are. */
.room {
  --edge: clamp(2px, var(--square) / 12, 3px);
  --margin: clamp(0px, (var(--square) - 20px) / 6, 3px);
  position: absolute;
  inset: calc(var(--margin) + var(--edge)) calc(1px + var(--edge)) calc(var(--margin) + 1px + var(--edge));
  z-index: -1;
  outline: calc(var(--edge) - 1px) dashed var(--input);
  outline-offset: 1px;
  border-radius: 0.1em;
}

.box[aria-current="true"] .room {
  outline: var(--edge) solid var(--pencil);
  outline-offset: 0;
  background: color-mix(in srgb, var(--pencil) 10%, transparent);
}

.box:focus-visible .room {
  box-shadow: 0 0 0 calc(2 * var(--edge)) color-mix(in srgb, var(--pencil) 30%, transparent);
}

.box.wrong .room {
  outline: var(--edge) solid var(--warning-mark);
  outline-offset: 0;
  background: var(--warning-soft);
}

.wrong { animation: wobble 0.12s 4 alternate; }
@keyframes wobble { to { translate: 3px 0; } }
