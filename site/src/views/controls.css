.word { display: grid; gap: 0.35rem; }
.word label { font-weight: 600; }
.word small:not(.warning), .scale small { color: var(--muted-foreground); }

/* With `text-transform`, Chromium drops a key that's typed over a ß. Small capitals are only drawn. */
.word input {
  height: 2.75rem;
  max-width: none;
  padding: 0 0.875rem 0.25rem;
  font-size: 1.75rem;
  font-weight: 600;
  letter-spacing: 0.06em;
  font-variant-caps: all-small-caps;
}

.swatches { display: grid; grid-template-columns: repeat(3, 1fr); gap: 0.5rem 0.7rem; }

.scale { display: flex; align-items: center; gap: 0.6rem; white-space: nowrap; }
.scale :global(input) { flex: 1; min-width: 0; }

.segmented { display: flex; width: 100%; }
.segmented button { flex: 1; padding-inline: 0.3rem; font-size: 0.8rem; }
