.basics {
  display: flex;
  flex-wrap: wrap;
  align-items: center;
  justify-content: center;
  gap: 0.6rem 1.5rem;
}

svg { width: 11rem; border-radius: 8px; background: var(--baize); }

ol {
  flex: 1 1 16rem;
  margin: 0;
  padding-left: 1.3rem;
  font: 1rem/1.3 var(--font-heading);
}

li { margin: 0.25rem 0; }
b { color: var(--red); }

dl {
  display: grid;
  grid-template-columns: auto 1fr;
  gap: 0.6rem 1.25rem;
  margin: 0;
  padding-top: 1rem;
  border-top: 1px dashed #c4b594;
}

dt { color: var(--writing); font: 700 1rem/1.35 var(--font-heading); }
dd { margin: 0; }

/* Without its animation, the picture shows the two pieces apart. */
.first { --apart: -12px; }
.second { --apart: 12px; }
.first, .second { translate: var(--apart) var(--apart); animation: part 5s infinite; }

text { fill: var(--gold); font: 700 34px var(--font-sans); text-anchor: middle; }

.tear {
  fill: none;
  stroke: #e0231a;
  stroke-width: 10;
  stroke-linejoin: round;
  stroke-dasharray: 340;
  animation: trace 5s linear infinite;
}

@keyframes part {
  0%, 45% { translate: 0 0; }
  52%, 100% { translate: var(--apart) var(--apart); }
}

@keyframes trace {
  0%, 10% { stroke-dashoffset: 340; }
  42%, 46% { stroke-dashoffset: 0; opacity: 1; }
  52%, 100% { opacity: 0; }
}

@media (max-width: 36rem) {
  dl { grid-template-columns: 1fr; gap: 0; }
  dd { margin-bottom: 0.6rem; }
}
