.queue > header {
  display: flex;
  align-items: baseline;
  justify-content: space-between;
  padding: 0 0.25rem 0.35rem;
}

h2 { margin: 0; font: 700 1.15rem/1.3 var(--font-heading); }
header p { margin: 0; color: var(--faded); }

ol {
  display: grid;
  grid-template-columns: repeat(auto-fill, minmax(min(100%, 20rem), 1fr));
  gap: 0.45rem;
  margin: 0;
  padding: 0;
  list-style: none;
  outline: none;
}

.customer {
  position: relative;
  display: grid;
  grid-template:
    "face name name" auto
    "face remark remark" auto
    "face spaces spaces" auto / auto minmax(0, 1fr) auto;
  column-gap: 0.7rem;
  align-items: center;
  margin: 0;
  padding: 0.45rem 0.6rem 0.5rem;
  border-radius: 6px;
  background: var(--cream);
  box-shadow: 0 1px 3px rgb(60 40 10 / 0.25);
}

.customer > :global(svg:first-child) { grid-area: face; }
.customer.picked { box-shadow: 0 0 0 2px var(--pencil), 0 1px 3px rgb(60 40 10 / 0.25); }
.customer.served { background: #e9d3a2; }

.cover { position: absolute; inset: 0; cursor: pointer; }

h3 { grid-area: name; margin: 0; font: 700 1rem/1.2 var(--font-heading); }

.remark {
  grid-area: remark;
  margin: 0 0 0.25rem;
  color: #5a4f40;
  font: italic 0.92rem/1.25 var(--font-heading);
}

.spaces { grid-area: spaces; display: flex; gap: 0.2rem; }

.space,
.stuck {
  display: grid;
  place-items: center;
  width: 2rem;
  height: 2.4rem;
}

.space { border: 1.5px dashed #c4b594; border-radius: 2px; }

.penciled {
  border-color: var(--pencil);
  background: var(--pencil-light);
  font: 700 1.25rem var(--font-heading);
}

.stuck {
  filter: drop-shadow(0 1px 1px rgb(0 0 0 / 0.3));
  animation: stick 0.35s calc(0.15s + var(--place) * 0.07s) backwards;
}

.offers { grid-area: spaces; display: flex; flex-wrap: wrap; gap: 0.4rem; }

.sell {
  position: relative;
  height: 2.4rem;
  min-height: 0;
  padding-inline: 1.25rem;
  border: 0;
  background: var(--gold);
  color: var(--writing);
  font-weight: 700;
  box-shadow: 0 2px 0 #b98d22;
}

.sell:hover { background: #ffd875; }

/* These go at the end of the row. Below it they'd make the queue taller, and so move the sheet. */
.tear-off,
.out-of-reach {
  grid-area: 3 / 3;
  width: 4.75rem;
  font-size: 0.75rem;
  line-height: 1.2;
  text-align: center;
}

.customer:has(.tear-off, .out-of-reach) :is(.spaces, .offers) { grid-column-end: 3; }

.tear-off {
  position: relative;
  height: 2.4rem;
  min-height: 0;
  padding: 0 0.3rem;
  border: 1.5px solid var(--pencil);
  background: white;
  color: var(--writing);
  font-weight: 700;
  white-space: normal;
}

.tear-off:hover { background: var(--pencil-light); }
.out-of-reach { color: var(--faded); }

/* While it waits unseen to thump down, it reaches over the card above. */
.postmark {
  position: absolute;
  top: 0.3rem;
  right: 0.4rem;
  width: 6.2rem;
  fill: none;
  stroke: #4a3520;
  stroke-width: 1.3;
  opacity: 0.55;
  rotate: -9deg;
  pointer-events: none;
  animation: thump 0.2s 0.7s ease-in backwards;
}

.postmark text {
  fill: #4a3520;
  stroke: none;
  font: 700 14px var(--font-heading);
  text-anchor: middle;
}

@keyframes stick {
  from { opacity: 0; translate: -5rem 0; scale: 1.8; rotate: -20deg; }
}

@keyframes thump {
  from { opacity: 0; scale: 2.2; }
}
