.fit { display: block; width: 100%; max-width: 19rem; }
text { fill: var(--foreground); font-size: 14px; font-weight: 700; text-anchor: middle; }
line { stroke: var(--foreground); stroke-dasharray: 3 2; opacity: 0.6; }
.whole { fill: var(--highlighter); stroke: var(--maize); }

.group {
  --ink: var(--pencil);
  fill: color-mix(in srgb, var(--ink) 18%, var(--paper));
  stroke: var(--ink);
}

.over { --ink: var(--destructive); }
.spare { fill: none; stroke-dasharray: 4 3; }
