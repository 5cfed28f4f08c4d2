/* The thin stroke hides the seam between two stamps that are still joined. */
.paper {
  fill: var(--stamp-paper, #fdf8ea);
  stroke: var(--stamp-paper, #fdf8ea);
  stroke-width: 0.8;
  transition: fill 0.2s, stroke 0.2s;
}

.print {
  --ink: oklch(0.42 0.085 var(--hue));
  --tint: oklch(0.965 0.02 var(--hue));
}

.print.bright { --ink: oklch(0.56 0.145 var(--hue)); }

.panel { fill: var(--ink); }
.oval { fill: var(--tint); }
.corners { fill: var(--tint); opacity: 0.3; }
.rule { fill: none; stroke: var(--tint); stroke-width: 0.8; opacity: 0.65; }

.beads {
  fill: none;
  stroke: var(--tint);
  stroke-width: 1.6;
  stroke-dasharray: 0 3.7;
  stroke-linecap: round;
}

.letter {
  fill: color-mix(in oklch, var(--ink), black 15%);
  font: 700 46px var(--font-heading);
  text-anchor: middle;
}

/* The look sizes an icon by the text around it. */
.emblem { color: var(--tint); }
.emblem :global(svg) { width: 24px; height: 24px; }

.small { display: block; width: 100%; }
.small .letter { fill: var(--tint); font-size: 70px; }

.prize { display: block; width: 100%; filter: drop-shadow(0 1px 2px rgb(0 0 0 / 0.45)); }
.prize .emblem { color: var(--ink); }

.caption {
  fill: var(--tint);
  font: 700 9px var(--font-heading);
  letter-spacing: 0.14em;
  text-anchor: middle;
}
