svg {
  width: 3.4rem;
  height: 3.4rem;
  border-radius: 50%;
  background: var(--pencil-light);
}

.coat { fill: var(--pencil); }
.collar { fill: white; }
.eyes, .line { fill: none; stroke: #2a1a14; stroke-linecap: round; }
.eyes { stroke-width: 2.3; }
.line { stroke-width: 1; }
