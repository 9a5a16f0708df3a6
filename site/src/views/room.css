.room { position: absolute; width: 100%; height: 100%; border-radius: var(--radius); }

.wall { fill: #d9d2c3; }
.skirting { fill: #f1ede3; }
.floor { fill: #b08c66; }
.shadow { fill: #0002; }
.wood { fill: #5d4029; }
.legs { fill: none; stroke: #5d4029; stroke-width: 7; stroke-linecap: round; }
.leaf { fill: #3f6b4f; }
.leaf:nth-child(odd) { fill: #568560; }
.pot { fill: #b9623f; }
.shade { fill: #fbf2d8; }

.frame { fill: #fdfcf8; stroke: #2b2622; stroke-width: 6; filter: drop-shadow(0 5px 5px #0005); }

/* At this distance, the eye can't tell the finest streams apart. */
.distant { filter: blur(0.6px); }

@media (prefers-reduced-motion: no-preference) {
  .scene { transform-origin: 500px 247px; animation: step-back 1.4s cubic-bezier(0.3, 0, 0.2, 1); }
}

@keyframes step-back {
  from { scale: 3.6; }
}
