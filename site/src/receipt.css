.receipt {
  z-index: 1;
  grid-area: 1 / 1 / 2 / -1;
  place-self: center;
  display: grid;
  justify-items: center;
  gap: 0.5rem;
  max-width: calc(100% - 1rem);
  padding: 1.25rem 1.5rem;
  border-radius: 4px;
  background: var(--cream);
  color: var(--writing);
  text-align: center;
  outline: none;
  box-shadow: 0 10px 30px rgb(0 0 0 / 0.5);
  animation: arrive 0.45s 0.5s backwards;
}

.receipt h2 { margin: 0; font: 700 1.6rem/1.2 var(--font-heading); }
p { margin: 0; font: italic 1.05rem var(--font-heading); }

ul {
  display: flex;
  flex-wrap: wrap;
  justify-content: center;
  gap: 0 1.1rem;
  margin: 0.25rem 0;
  padding: 0.5rem 0;
  border-block: 1px dashed #c4b594;
  list-style: none;
}

li { margin: 0; }

/* The buttons take no press, and no key, until the receipt has begun to show. */
.row { animation: unveil 0.3s 0.65s backwards; }

.prize { position: relative; width: 7rem; margin-left: -6rem; rotate: -3deg; }

.postmark {
  position: absolute;
  top: 1.9rem;
  left: 4.9rem;
  width: 10rem;
  max-width: none;
  fill: none;
  stroke: var(--writing);
  stroke-width: 1.8;
  opacity: 0.7;
  rotate: -10deg;
  animation: thump 0.2s 1.2s ease-in backwards;
}

.postmark text {
  fill: var(--writing);
  stroke: none;
  font: 700 13px var(--font-heading);
  text-anchor: middle;
}

.postmark .day { font-size: 14px; }

@keyframes arrive {
  from { opacity: 0; translate: 0 2rem; }
}

@keyframes unveil {
  from { visibility: hidden; opacity: 0.4; }
}

@keyframes thump {
  from { opacity: 0; scale: 2.2; }
}
