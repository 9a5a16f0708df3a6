.swatches { display: grid; grid-template-columns: repeat(3, 1fr); gap: 0.5rem 0.7rem; }

.scale { display: flex; align-items: center; gap: 0.6rem; white-space: nowrap; }
.scale small { color: var(--muted-foreground); }
.scale :global(input) { flex: 1; min-width: 0; }

.segmented { display: flex; width: 100%; }
.segmented button { flex: 1; padding-inline: 0.3rem; font-size: 0.8rem; }
