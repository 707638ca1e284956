@import "stet/look";

@palette { color: #0f766e; gray: warm }

:root {
  --font-spoken: "Iowan Old Style", Charter, Cambria, "Noto Serif", "Liberation Serif", serif;
  --font-heading: var(--font-spoken);
  --chosen: light-dark(#0f766e, #5eead4);
  --fluffed: light-dark(#b9302a, #ff8f85);
  --contrast: light-dark(#935a06, #fbc467);
}

main { max-width: 78rem; margin-inline: auto; padding: 1.5rem clamp(0.75rem, 3vw, 2rem); }
header.row { justify-content: space-between; }
h1 { font-size: 1.9rem; }

/* Whatever an actor says is set in a serif, so that it never looks like an instruction. */
.spoken { font-family: var(--font-spoken); font-size: 1.1rem; overflow-wrap: anywhere; }
.spoken.contrast { color: var(--contrast); }
