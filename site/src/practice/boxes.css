.place { position: relative; }

.place-product::before {
  content: "−";
  position: absolute;
  right: 100%;
  width: var(--square);
  text-align: center;
}

.place-product::after {
  content: "";
  position: absolute;
  inset: auto 0 0;
  border-bottom: var(--ruling);
}

.box {
  position: absolute;
  inset: 0;
  display: block;
  width: 100%;
  min-height: 0;
  padding: 0;
  border: 0;
  outline: 0;
  background: none;
  isolation: isolate;
  color: var(--pencil);
  font: inherit;
  text-align: right;
  white-space: nowrap;
}

.place-digit .box { color: var(--primary-text); }

.box::before {
  content: "";
  position: absolute;
  inset: 3px 1px 4px;
  z-index: -1;
  border: 2px dashed var(--input);
  border-radius: 0.22em;
}

.box[aria-current="true"]::before {
  border: 3px solid var(--pencil);
  background: color-mix(in srgb, var(--pencil) 10%, transparent);
}

.box:focus-visible::before {
  box-shadow: 0 0 0 3px color-mix(in srgb, var(--pencil) 30%, transparent);
}

.box.wrong::before { border: 3px solid var(--warning-mark); background: var(--warning-soft); }
.wrong { animation: wobble 0.12s 4 alternate; }
@keyframes wobble { to { translate: 3px 0; } }
