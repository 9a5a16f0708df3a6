.shelf { display: grid; grid-template-columns: minmax(0, 1fr); gap: 0.15rem; outline: none; }

.caption { display: flex; align-items: baseline; justify-content: center; gap: 0.75rem; }
.caption p { margin: 0; color: var(--muted-foreground); }
.caption strong { color: var(--foreground); }
.caption button { flex: none; }

.pages { display: flex; align-items: center; justify-content: center; gap: 0.6rem; color: var(--muted-foreground); }
.pages :global(input) { width: 12rem; }

ul {
  display: flex;
  justify-content: safe center;
  gap: 0.7rem;
  margin: 0;
  padding: 0.4rem;
  overflow-x: auto;
  list-style: none;
}

li { position: relative; flex: none; margin: 0; }
li .choice svg { box-sizing: border-box; width: 4.25rem; height: 4.25rem; padding: 0.3rem; }

li .icon { position: absolute; right: -0.25rem; bottom: -0.25rem; border-radius: 50%; background: var(--background); }

.seal {
  position: absolute;
  top: -0.3rem;
  left: -0.3rem;
  display: grid;
  place-items: center;
  width: 1.5rem;
  height: 1.5rem;
  border-radius: 50%;
  background: var(--primary);
  color: var(--primary-foreground);
  font-size: 0.75rem;
  pointer-events: none;
}
