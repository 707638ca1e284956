// A course to open in the built site.

// Its lines are all different, and each of three voices has a third of them. Recording 1 has the
// first `recorded`, in takes of two seconds, and no rest is ever due.
export function course(lines, recorded, { fluffEvery = Infinity } = {}) {
  const phrases = Array.from({ length: lines }, (_, i) =>
    ({ voice: ["Ana", "Luis", "Mei"][Math.floor(3 * i / lines)], text: `Esta es la frase número ${i + 1}.` }))

  const takes = []
  for (const [i, phrase] of phrases.slice(0, recorded).entries()) {
    for (const verdict of (i + 1) % fluffEvery === 0 ? ["fluffed", "kept"] : ["kept"]) {
      const start = 1000 + 2000 * takes.length
      takes.push({ phrase, pass: takes.length + 1, recording: 1, start, end: start + 2000, verdict })
    }
  }

  return {
    script: phrases.map((it, i) => `${i % 50 ? "" : "#\n"}${it.voice}: ${it.text}`).join("\n"),
    settings: { rest_seconds: 0 },
    session: { recordings: [{ started_at: 0 }], log: { takes } },
  }
}
