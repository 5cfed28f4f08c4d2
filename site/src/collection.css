.tally { margin: 0 0 0.75rem; color: var(--faded); }

ul {
  display: grid;
  grid-template-columns: repeat(auto-fill, minmax(5.2rem, 1fr));
  gap: 1rem 0.5rem;
  margin: 0;
  padding: 1rem;
  border-radius: 6px;
  background: #2a2622;
  list-style: none;
}

li {
  display: grid;
  grid-template-columns: 100%;
  align-content: start;
  justify-items: center;
  gap: 0.35rem;
  margin: 0;
  color: #a59a88;
  font: italic 0.8rem/1.15 var(--font-heading);
  text-align: center;
}

li.collected { color: var(--cream); }
.place { width: 4.5rem; height: 5.4rem; }
li:not(.collected) .place { border: 1.5px dashed #5b5347; }
