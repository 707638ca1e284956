h2 { margin: 0; font-size: 1rem; }
label { display: flex; align-items: center; gap: 0.4rem; font-weight: 400; }
input { width: 5rem; text-align: end; }

footer { margin: 0; }

.recording { display: grid; gap: 0.4rem; }
.sound-file { overflow-wrap: anywhere; }
.axis { display: flex; justify-content: space-between; font-variant-numeric: tabular-nums; }

svg { width: 100%; height: 2rem; border-radius: 0.3rem; background: var(--muted); }
rect { fill: var(--tone); transform: scaleX(0.94); transform-box: fill-box; }
rect:hover { opacity: 0.7; }

.use-chosen { --tone: var(--chosen); }
.use-fluffed { --tone: var(--fluffed); }
.use-unused { --tone: #a8a29e; }

/* Takes that aren't chosen are also shorter, for those who can't tell the colors apart. */
rect:not(.use-chosen) { transform: translateY(25%) scale(0.94, 0.5); }

.legend::before { content: "■ "; color: var(--tone); }
