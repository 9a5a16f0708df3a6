.formats { display: flex; flex-wrap: wrap; width: 100%; height: auto; }
.formats button { flex: 1 0 14%; padding-inline: 0.3rem; font-size: 0.8rem; }
.formats button:is(:first-child, :nth-child(n + 6)) { flex-basis: 32%; }

.lengths { display: flex; gap: 0.5rem; }
.lengths label { flex: 1; min-width: 0; gap: 0.2rem; font-size: 0.8rem; }
.lengths input { width: 100%; min-width: 0; }

#fit-note { margin: 0; font-size: 0.85rem; text-align: center; }
#fit-note:has(span) { margin-bottom: 0.35rem; }
