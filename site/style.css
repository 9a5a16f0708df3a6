@import "stet/look";

@palette { color: #17698a; gray: warm }

:root {
  --font-heading: "Iowan Old Style", "Palatino Linotype", Palatino, Georgia, serif;
  --bench: light-dark(#e4e0d8, #262524);
}

.studio {
  display: grid;
  grid-template: "masthead bench" auto "choices bench" minmax(0, 1fr) / 21rem minmax(0, 1fr);
  height: 100dvh;
}

.masthead { grid-area: masthead; display: grid; gap: 0.9rem; padding: 1rem 1.25rem 0.75rem; }
.masthead h1 { font-size: 2.1rem; font-style: italic; font-weight: 500; line-height: 1.1; }

.choices {
  grid-area: choices;
  display: grid;
  align-content: start;
  gap: 1rem;
  padding: 0.25rem 1.25rem 1.25rem;
  overflow-y: auto;
}

.choices fieldset { display: grid; gap: 0.5rem; min-width: 0; margin: 0; padding: 0; border: 0; }
.choices legend { margin-bottom: 0.5rem; padding: 0; font-weight: 600; }

/* A picture with a name under it, which is ringed while it's chosen. */
.choice { display: grid; gap: 0.3rem; color: var(--muted-foreground); font-size: 0.75rem; text-align: center; }
.choice svg { width: 100%; height: auto; border-radius: 0.4rem; box-shadow: 0 0 0 1px var(--border); }
.choice[aria-pressed="true"] { color: var(--foreground); font-weight: 600; }
.choice[aria-pressed="true"] svg { box-shadow: 0 0 0 2px var(--background), 0 0 0 4px var(--primary); }

.bench {
  grid-area: bench;
  display: grid;
  grid-template: auto minmax(14rem, 1fr) auto / minmax(0, 1fr);
  gap: 0.75rem;
  padding: 0.75rem 1.5rem;
  background: var(--bench);
}

.advice { margin: 0; text-align: center; }
.tools { display: flex; flex-wrap: wrap; align-items: center; justify-content: space-between; gap: 0.5rem; }
.stage { container-type: size; position: relative; min-height: 0; margin: 0; padding: 0; }

.stage .zoomable-picture { width: fit-content; margin-inline: auto; }

/* The print may fill the stage, so the zoom buttons stand in a margin outside it. */
.stage:has(.zoomable-buttons) { margin-inline: 1.5rem; }

.stage .zoomable-buttons {
  inset: auto auto 0 calc(100% + 0.5rem);
  flex-direction: column;
  border-radius: var(--radius);
  background: var(--background);
  box-shadow: 0 1px 4px #0004;
}

@media (width < 56rem) {
  .studio { grid-template: "masthead" "bench" "choices" / minmax(0, 1fr); height: auto; }
  .bench { grid-template-rows: auto auto auto; padding-inline: 0.75rem; }
  .stage { height: min(90vw, 70dvh); }
  .stage:has(.zoomable-buttons) { margin: 0 0 2.5rem; }
  .stage .zoomable-buttons { inset: calc(100% + 0.5rem) 0 auto auto; flex-direction: row; }
  .choices { grid-template-columns: repeat(auto-fit, minmax(17rem, 1fr)); padding-top: 1rem; }
  .choices fieldset { align-content: start; }
}
