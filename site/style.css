@import "stet/look";

@palette { color: #b3322b; gray: warm }

:root {
  color-scheme: light;
  --font-heading: "Iowan Old Style", "Palatino Linotype", Palatino, Georgia, "Liberation Serif", serif;
  --radius: 6px;
  --wall: #f1e7d0;
  --cream: #fdf8ea;
  --writing: #2c2620;
  --faded: #6b5f4e;
  --red: #b3322b;
  --blue: #26467e;
  --baize: #1f4139;
  --gold: #f3c557;
}

/* Each place in the queue has its own color. */
.seat-0 { --pencil: #2f6fc0; --pencil-light: #a9cdfb; }
.seat-1 { --pencil: #c23b78; --pencil-light: #fbb4d2; }
.seat-2 { --pencil: #3c8a35; --pencil-light: #b4e49c; }
.seat-3 { --pencil: #c25a14; --pencil-light: #ffbe8c; }
.seat-4 { --pencil: #7550c0; --pencil-light: #d0bafa; }
.seat-5 { --pencil: #12838a; --pencil-light: #8fe5e0; }

html,
body {
  background: var(--wall);
  color: var(--writing);
}

/* The border of an airmail envelope. */
body::before {
  content: "";
  display: block;
  height: 9px;
  background: repeating-linear-gradient(
    -45deg,
    var(--red) 0 16px,
    var(--cream) 16px 28px,
    var(--blue) 28px 44px,
    var(--cream) 44px 56px
  );
}

.office {
  max-width: clamp(74rem, 140dvh, 88rem);
  background: none;
  color: inherit;
  margin: auto;
  padding: 0 1.25rem 1rem;
}

/* The day's sheets are tabs along the top of the blotter. */
[role="tablist"] {
  gap: 0.25rem;
  margin: 0;
  padding: 0 0 0 1rem;
  border: 0;
  box-shadow: none;
}

[role="tab"] {
  gap: 0.4rem;
  margin: 0;
  padding: 0.4rem 1.1rem;
  border: 0;
  border-radius: 8px 8px 0 0;
  background: #dfd2b4;
  color: var(--writing);
  font: 700 1rem/1.4 var(--font-heading);
  box-shadow: none;
}

[role="tab"][aria-selected="true"] {
  background: var(--baize);
  color: var(--cream);
}

.desk {
  display: grid;
  grid-template-columns: minmax(0, 1fr) clamp(21rem, 30vw, 23rem);
  gap: 1.25rem;
  margin: 0;
  padding: 0;
}

.desk > aside { display: grid; align-content: start; gap: 1.25rem; }

.blotter {
  position: relative;
  display: flex;
  flex-direction: column;
  padding: 0.9rem 1.25rem;
  border-radius: 12px;
  background: radial-gradient(ellipse at 50% 52%, #30604f, var(--baize) 72%);
  color: var(--cream);
  box-shadow: 0 6px 18px rgb(60 40 10 / 0.25);
}

.blotter > header {
  display: flex;
  align-items: center;
  justify-content: space-between;
  gap: 1rem;
}

#issue {
  margin: 0;
  font: italic 700 1.45rem/1.2 var(--font-heading);
}

#issue small {
  display: block;
  color: var(--gold);
  font: 600 0.68rem/1.4 var(--font-sans);
  letter-spacing: 0.16em;
  text-transform: uppercase;
}

/* The empty third column keeps the sheet in the middle. */
.workspace {
  display: grid;
  flex: 1;
  grid-template-columns: 4.5rem minmax(0, 1fr) minmax(0, 4.5rem);
}

.workspace > svg { grid-area: 1 / 2; }
.workspace > [role="group"] { grid-area: 1 / 1; }

.turns {
  display: flex;
  flex: none;
  align-items: center;
  gap: 0.3rem;
  margin: 0;
  font-size: 0.9rem;
}

/* Its words change during a drag, and mustn't make the heading wrap and move the sheet. */
.turns > :first-child { width: 6.5rem; text-align: right; }

.turn {
  display: grid;
  place-items: center;
  width: 1.6rem;
  height: 1.6rem;
  border-radius: 50%;
  background: var(--gold);
  color: var(--baize);
  transition: opacity 0.15s, scale 0.15s;
}

.turn.used { opacity: 0.25; scale: 0.8; }

/* The advice keeps room for its longest line, so that the sheet never moves under the pointer. */
.blotter > footer {
  display: flex;
  flex-wrap: wrap;
  align-items: center;
  justify-content: center;
  gap: 0.25rem 0.5rem;
}

.blotter [role="status"] {
  display: grid;
  flex-basis: 100%;
  place-items: center;
  min-height: 2.5em;
  margin: 0;
  font: 1.05rem/1.25 var(--font-heading);
  text-align: center;
}

.blotter > footer button {
  flex: none;
  border: 1px solid rgb(255 255 255 / 0.3);
  background: rgb(0 0 0 / 0.15);
  color: var(--cream);
}

.blotter > footer button:hover:enabled { background: rgb(255 255 255 / 0.12); }

/* It comes last on the page, so that the sheet doesn't move when it appears. */
.unsaved {
  position: sticky;
  bottom: 0.5rem;
  width: fit-content;
  margin: 0.5rem auto 0;
  background: var(--red);
  color: var(--cream);
}

@media (max-width: 62rem) {
  .office { padding: 0 0.5rem 1rem; }
  [role="tablist"] { padding-left: 0.6rem; }
  [role="tab"] { gap: 0.25rem; padding-inline: 0.6rem; }
  .desk { grid-template-columns: minmax(0, 1fr); gap: 0.75rem; }
  .blotter { padding: 0.75rem 0; }
  .blotter > :is(header, footer) { padding-inline: 0.9rem; }
  .workspace { grid-template-columns: minmax(0, 1fr); }
  .workspace > svg { grid-area: 1 / 1; }
  .workspace > [role="group"] { grid-area: 2 / 1; }
  .turns { flex-wrap: wrap; justify-content: end; gap: 0.1rem 0.3rem; width: 6.5rem; font-size: 0.8rem; }
  .turn { width: 1.35rem; height: 1.35rem; }
  #issue { font-size: 1.2rem; }
  .blotter > footer { gap: 0.5rem; }
  .blotter [role="status"] { font-size: 0.95rem; }
}

@media (prefers-reduced-motion: reduce) {
  * { animation: none !important; transition: none !important; }
}
