.turning { display: grid; justify-items: center; gap: 0.15rem; margin-bottom: 0.35rem; }
.turning label { font-weight: 600; }
.turning p { margin: 0; text-align: center; }

/* There's room for the longest message, or the print could move in the middle of a double click. */
@media (width < 56rem) {
  .turning p { min-height: 2lh; }
}

.turner { fill: none; pointer-events: fill; }
.outlined { fill: currentColor; fill-opacity: 0.15; stroke: currentColor; cursor: pointer; }
