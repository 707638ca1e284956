.stage { display: grid; place-content: center; justify-items: center; gap: 1.25rem; text-align: center; }

h1 { margin: 0; font-size: clamp(2rem, 5vw, 3.6rem); font-weight: 400; }
p { margin: 0; }

.hint { max-width: 32rem; color: var(--muted-foreground); font-size: 1.05rem; }

.slate {
  display: flex;
  flex-wrap: wrap;
  justify-content: center;
  gap: 0.25rem 1.5rem;
  color: var(--muted-foreground);
  font: 0.95rem var(--font-mono);
  letter-spacing: 0.08em;
  text-transform: uppercase;
}

.retake { color: var(--fluffed); }
.pair { color: var(--contrast); }

.words {
  display: flex;
  flex-wrap: wrap;
  justify-content: center;
  gap: 0 0.8em;
  font: clamp(2.5rem, 7vw, 5.6rem) / 1.2 var(--font-spoken);
  overflow-wrap: anywhere;
  text-wrap: balance;
}

.words.long { font-size: clamp(1.5rem, 3.5vw, 2.7rem); }
.words bdi { opacity: 0.4; scroll-margin: 0.5em; }
.words bdi[aria-current="true"] { opacity: 1; animation: arrive 0.15s ease-out; }
.words bdi[aria-current="true"]:not(:only-child) { box-shadow: 0 0.05em var(--contrast); }

.note { min-height: 2.4rem; color: var(--contrast); font: italic 1.8rem var(--font-spoken); }

.breath {
  display: grid;
  place-content: center;
  width: 9rem;
  aspect-ratio: 1;
  margin-bottom: 1.5rem;
  border: 2px solid var(--chosen);
  border-radius: 50%;
  color: var(--chosen);
  font: 3.2rem var(--font-spoken);
  animation: breathe 4s ease-in-out infinite alternate;
}

.breath.over { animation: none; }

@keyframes arrive { from { translate: 0 0.15em; } }
@keyframes breathe { to { box-shadow: 0 0 0 1.75rem #5eead41c; } }

@media (prefers-reduced-motion) {
  .breath, .words bdi[aria-current="true"] { animation: none; }
}
