/* The pointer's place is worked out from the width, so only that is set. */
#board {
  display: block;
  width: min(100%, max(21rem, 100dvh - 19.5rem) * var(--aspect));
  margin: auto;
  touch-action: none;
  user-select: none;
  -webkit-user-select: none;
}

#board:focus { outline: none; }
#board:focus-visible { outline: 2px solid var(--gold); outline-offset: -10px; border-radius: 18px; }

.stamps { filter: drop-shadow(0 2px 2.5px rgb(0 0 0 / 0.45)); }
.stamp { transition: translate 0.45s cubic-bezier(0.2, 1.5, 0.4, 1); }
.stamp.marked { --stamp-paper: var(--pencil-light); }
.mark circle { fill: var(--pencil); stroke: white; stroke-width: 2; }
.mark text { fill: white; font: 700 16px var(--font-sans); text-anchor: middle; }

.stamp.lifted { --stamp-paper: #ffe49a; }
.stamp.sellable { --stamp-paper: #ffe49a; cursor: pointer; }

/* A sold stamp flies off toward the queue. */
.stamp.sold {
  visibility: hidden;
  opacity: 0;
  transform: translate(260px, -20px) rotate(14deg) scale(0.5);
  transition: transform 0.4s ease-in, opacity 0.4s ease-in, visibility 0s 0.4s;
}

.shadow { opacity: 0.2; }
.shadow rect { fill: var(--pencil-light); shape-rendering: crispEdges; }
.shadow text { fill: black; font: 700 42px var(--font-heading); text-anchor: middle; }

.tag { cursor: pointer; animation: appear 0.25s 0.3s backwards; }
.tag rect { fill: var(--gold); stroke: #5c4310; stroke-width: 1.5; }
.tag text { fill: var(--writing); font: 700 16px var(--font-sans); text-anchor: middle; }

.stamp.useless { filter: grayscale(1) brightness(0.8); }

/* The dots wait until the pieces have stopped sliding. */
.starts { animation: appear 0.25s 0.3s backwards; }
.starts.dimmed { opacity: 0.6; }

/* A dot's sizes come from layout.stet, since a tag's place depends on them. */
.start {
  fill: var(--gold);
  stroke: var(--baize);
  cursor: crosshair;
  transition: r 0.12s;
}

.start:hover { r: var(--swollen-radius); }

.red-line {
  fill: none;
  stroke: #e0231a;
  stroke-width: 8;
  stroke-dasharray: 12 8;
  stroke-linejoin: round;
  pointer-events: none;
  animation: march 0.8s linear infinite;
}

/* It's solid, still and violet, so that it can't be taken for the red line. */
.spoiler { fill: none; stroke-linecap: round; stroke-linejoin: round; pointer-events: none; }
.spoiler .edging { stroke: white; stroke-width: 17; }
.spoiler .line { stroke: #5b21a8; stroke-width: 11; }

.cursor { fill: none; stroke: #e0231a; stroke-width: 5; }
.cursor rect { stroke-width: 2; stroke-dasharray: 5 4; }

.trace { pointer-events: none; }
.trace polyline { fill: none; stroke-linecap: round; stroke-linejoin: round; }
.gap { stroke: #14302a; stroke-width: 11; }
.thread { stroke: var(--gold); stroke-width: 3; }
.tip { fill: var(--gold); stroke: #14302a; stroke-width: 3; }
.complete .tip { fill: white; }

@keyframes appear {
  from { opacity: 0; }
}

@keyframes march {
  to { stroke-dashoffset: -20; }
}

@media (max-width: 62rem) {
  #board { max-width: 36rem; }
}
