#!/usr/bin/env node
// A ZIP whose lines all share one take has almost no sound to read, and mustn't freeze the page.
import assert from "node:assert/strict"
import { execFileSync } from "node:child_process"
import { randomBytes } from "node:crypto"
import fs from "node:fs"
import { until, wavHeader, withBrowser } from "./helpers/browser.mjs"

const lines = 500, mono = { bits: 16, channels: 1, rate: 8000 }
const script = "# One" + "\nAna: Hola.".repeat(lines)
const takes = [{ phrase: { text: "Hola.", voice: "Ana" }, pass: 1, recording: 1, start: 0, end: 1000, verdict: "kept" }]
const recordings = [{ started_at: 0, beep_at: 1000 }]

// Gives how far along the ZIP is, at the first chance to look once it's a tenth done.
const progressPastATenth = () => new Promise(function look(done) {
  const progress = document.querySelector("progress")?.value ?? 1
  if (progress > 0.1) done(progress)
  else setTimeout(look, 0, done)
})

await withBrowser(async ({ folder, downloads, open }) => {
  const page = await open("Cut list", { script, session: { recordings, log: { takes } } })
  const sound = randomBytes(32_000)
  fs.writeFileSync(`${folder}/a.wav`, Buffer.concat([wavHeader(mono, sound.length), sound]))
  await page.choose(`${folder}/a.wav`)
  await page.waitFor(`Ready ${lines}`)

  await page.click("Download clips")
  assert(await page.run(progressPastATenth) < 0.9, "the page stood still until the ZIP was done")

  await until("the ZIP", () => downloads.length > 0)
  execFileSync("unzip", ["-tq", downloads[0]])
  const clip = Buffer.concat([wavHeader(mono, 16_000), sound.subarray(16_000)])
  const clips = execFileSync("unzip", ["-p", downloads[0], "*.wav"], { maxBuffer: Infinity })
  assert(clips.equals(Buffer.concat(Array(lines).fill(clip))))
})
