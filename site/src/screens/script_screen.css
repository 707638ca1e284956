.script-screen {
  display: grid;
  grid-template-columns: minmax(0, 1fr) 23rem;
  gap: 2rem;
  align-items: start;
  --code-min-height: max(20rem, 100dvh - 19rem);
  --code-max-height: max(20rem, 100dvh - 19rem);
}

h2 { margin: 0; font-size: 0.95rem; }

.cast { display: grid; grid-template-columns: auto minmax(0, 1fr); gap: 0.25rem 0.75rem; align-items: center; }
.cast small { grid-column: 2; }

.stats > div { padding-top: 0; border: 0; }

.savings {
  height: 0.6rem;
  overflow: hidden;
  border-radius: 1rem;
  background: repeating-linear-gradient(-45deg, var(--border) 0 4px, var(--muted) 4px 8px);
}

.savings span { display: block; height: 100%; background: var(--primary); transition: width 0.3s; }

.notice {
  display: grid;
  gap: 0.35rem;
  padding: 0.9rem 1rem;
  border-radius: var(--radius);
  background: color-mix(in oklab, var(--tone) 11%, var(--background));
}

.voices { --tone: var(--muted-foreground); }
.problems { --tone: var(--fluffed); }
.large-sets, .lookalikes { --tone: var(--contrast); }
.notice ul { max-height: 13rem; margin: 0; padding: 0; overflow: auto; }
.notice li { display: grid; padding-block: 0.3rem; overflow-wrap: anywhere; }
.voices li { grid-template-columns: minmax(0, 1fr) auto; gap: 1rem; justify-items: start; padding-block: 0.1rem; }
.notice b { color: var(--tone); font-weight: 600; }

.format dl { display: block; margin: 0; }
.format dt { margin-top: 0.6rem; color: var(--primary-text); font: 0.82rem var(--font-mono); }
.format dd { margin: 0; color: var(--muted-foreground); font-size: 0.85rem; }

@media (width < 56rem) {
  .script-screen { grid-template-columns: minmax(0, 1fr); --code-min-height: 45dvh; --code-max-height: 45dvh; }
}
