@import "stet/look";
@import "./fit.css";

/* Cochineal red, on the warm gray of undyed wool. */
@palette { color: #b3254a; gray: warm }

:root {
  --radius: 12px;
  --font-size: 17px;
  --font-sans: ui-rounded, "Nunito", "Trebuchet MS", "Liberation Sans", system-ui, sans-serif;
  --font-heading: var(--font-sans);
  --background: light-dark(#fbf5ea, #1c1820);
  --card: light-dark(#fffdf8, #26212b);

  --paper: light-dark(#ffffff, #232635);
  --grid: light-dark(#d9e7f3, #33384d);
  --print: light-dark(#2a2330, #f1ece4);
  --pencil: light-dark(#1f4fa3, #9cc2ff);
  --highlighter: light-dark(#ffe58a, #66541a);
  --lift: 0 1px 2px #3c281422, 0 6px 20px #3c281414;

  /* The dyes of a woven cloth. */
  --cochineal: #b3254a;
  --maize: #f2b134;
  --teal: #12827c;
}

@media (prefers-reduced-motion: reduce) {
  * { animation: none !important; transition: none !important; }
}
