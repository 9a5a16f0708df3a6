.overlay, .census { --connector: #f0408a; }

.overlay { pointer-events: none; }
.seams { fill: none; stroke: currentColor; stroke-width: 14; stroke-opacity: 0.75; }
.connectors { stroke: var(--connector); stroke-width: 44; stroke-linecap: round; }

.census p { margin: 0; text-align: center; }

dl { display: flex; flex-wrap: wrap; justify-content: center; gap: 0.25rem 2.25rem; margin: 0.9rem 0 0; }
dl div { display: flex; flex-direction: column-reverse; align-items: center; }
dt { color: var(--muted-foreground); font-size: 0.8rem; }
dd { display: flex; align-items: center; gap: 0.5rem; height: 2.25rem; margin: 0; font-size: 1.25rem; font-weight: 600; }

.sample { aspect-ratio: 1; outline: 1px solid; }
.dash { width: 1.25rem; height: 3px; border-radius: 2px; background: var(--connector); }
