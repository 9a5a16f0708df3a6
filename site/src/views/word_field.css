.word { display: grid; gap: 0.35rem; }
.word label { font-weight: 600; }
.word small:not(.warning) { color: var(--muted-foreground); }

/* With `text-transform`, Chromium drops a key that's typed over a ß. Small capitals are only drawn. */
.word input {
  height: 2.75rem;
  max-width: none;
  padding: 0 0.875rem 0.25rem;
  font-size: 1.75rem;
  font-weight: 600;
  letter-spacing: 0.06em;
  font-variant-caps: all-small-caps;
}
