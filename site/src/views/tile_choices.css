legend small { font-weight: 400; }

.motifs { display: grid; grid-template-columns: repeat(3, minmax(0, 1fr)); gap: 0.7rem 0.9rem; }
.motif { display: grid; gap: 0.1rem; }
.motif :global(input) { width: 100%; min-width: 0; }

.motif .choice svg {
  justify-self: center;
  width: 3.25rem;
  border-radius: 0.2rem;
  background: var(--bench);
  fill: color-mix(in srgb, var(--muted-foreground) 45%, var(--bench));
}

.motif [aria-pressed="true"] svg { fill: var(--primary-text); }
