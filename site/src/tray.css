.tray {
  display: flex;
  flex-direction: column;
  justify-content: center;
  gap: 0.25rem;
}

small { color: var(--cream); font: italic 0.9rem var(--font-heading); opacity: 0.8; }

button {
  width: 4.2rem;
  padding: 0.35rem 0;
  background: none;
  translate: -0.6rem 0;
  transition: translate 0.15s, opacity 0.15s;
}

button:hover { translate: -0.3rem 0; }
button[aria-pressed="true"] { translate: 0.5rem 0; }
button[aria-pressed="true"] svg { filter: drop-shadow(0 0 1px white) drop-shadow(0 0 5px white); }
button:disabled { opacity: 0.12; }

svg { display: block; width: 100%; height: auto; filter: drop-shadow(0 2px 2px rgb(0 0 0 / 0.4)); }
.wood { fill: #ecd0a0; }
.barrel { fill: var(--pencil-light); }
.shine { stroke: white; stroke-width: 2; opacity: 0.5; }
text { fill: var(--writing); font: 700 19px var(--font-sans); text-anchor: middle; }

@media (max-width: 62rem) {
  .tray { flex-direction: row; padding-inline: 0.5rem; }
  small { display: none; }
  button { flex: 0 1 3.2rem; min-width: 0; padding: 0.65rem 0; translate: 0; }
  button:hover { translate: 0; }
  button[aria-pressed="true"] { translate: 0 -0.3rem; }
}
