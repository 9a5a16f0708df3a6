/* It's as large as fits on the stage. Its color is for the marks that are drawn over it. */
.print {
  width: min(100cqw, 100cqh * var(--ratio));
  outline: 1px solid #8884;
  outline-offset: -1px;
  color: #14181d;
}

.print.on-dark { color: #fff; }

.fringes, .rivulets, .padlock { cursor: pointer; }

/* A stroke that isn't painted still takes clicks, so one on a glint or just off a bank counts. */
.fringes { visibility: hidden; pointer-events: all; stroke-width: 80; stroke-linejoin: bevel; }

/* The fill hides the stroke wherever two of a stream's pieces meet, which leaves just its banks. */
.locked {
  paint-order: stroke;
  stroke-width: 76;
  stroke-linejoin: round;
  pointer-events: none;
}

.pointed { fill: currentColor; fill-opacity: 0.65; pointer-events: none; }

/* A padlock is told where the margin is, and moves just far enough in to be whole. */
.padlock > * {
  --size: 1;
  --reach: calc(14px * var(--size));
  scale: var(--size);
  translate:
    clamp(var(--left) + var(--reach), 0px, var(--right) - var(--reach))
    clamp(var(--top) + var(--reach), 0px, var(--bottom) - var(--reach));
}

@media (width < 40rem) {
  .padlock > * { --size: 2; }
}
