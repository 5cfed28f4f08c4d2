/* The pointer's place is worked out from the width, so only that is set. */
#board {
  display: block;
  width: min(100%, max(21rem, 100dvh - 17.5rem) * var(--aspect));
  margin: auto;
  user-select: none;
  -webkit-user-select: none;
}

.stamps { filter: drop-shadow(0 2px 2.5px rgb(0 0 0 / 0.45)); }
.stamp { transition: translate 0.45s cubic-bezier(0.2, 1.5, 0.4, 1); }
