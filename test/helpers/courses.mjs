// Courses to open in the built site.

// Its times are in milliseconds after the beep.
export const take = (text, pass, start, end, { voice = "Ana", recording = 1, verdict = "kept" } = {}) =>
  ({ phrase: { text, voice }, pass, recording, start, end, verdict })

// `beeps` has each recording's "Beep at", in milliseconds.
export const backup = (script, takes, { beeps = [0], settings = {} } = {}) =>
  ({ script, settings, session: { recordings: beeps.map(beep_at => ({ started_at: 0, beep_at })), log: { takes } } })

// Its lines are all different, and each of three voices has a third of them. Recording 1 has the
// first `recorded`, in takes of two seconds, and no rest is ever due.
export function course(lines, recorded, { fluffEvery = Infinity } = {}) {
  const phrases = Array.from({ length: lines }, (_, i) =>
    ({ voice: ["Ana", "Luis", "Mei"][Math.floor(3 * i / lines)], text: `Esta es la frase número ${i + 1}.` }))

  const takes = []
  for (const [i, { text, voice }] of phrases.slice(0, recorded).entries()) {
    for (const verdict of (i + 1) % fluffEvery === 0 ? ["fluffed", "kept"] : ["kept"]) {
      const start = 1000 + 2000 * takes.length
      takes.push(take(text, takes.length + 1, start, start + 2000, { voice, verdict }))
    }
  }

  const script = phrases.map((it, i) => `${i % 50 ? "" : "#\n"}${it.voice}: ${it.text}`).join("\n")
  return backup(script, takes, { settings: { rest_seconds: 0 } })
}
