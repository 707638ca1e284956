#!/usr/bin/env node
// A ZIP whose lines all share one take has almost no sound to read, and mustn't freeze the page.
import assert from "node:assert/strict"
import { until, withBrowser } from "./helpers/browser.mjs"
import { backup, take } from "./helpers/courses.mjs"
import { clipOf, mono, writeNoise } from "./helpers/wavs.mjs"
import { openZip } from "./helpers/zips.mjs"

const lines = 500, script = "# One" + "\nAna: Hola.".repeat(lines)

// Gives how far along the ZIP is, at the first chance to look once it's a tenth done.
const progressPastATenth = () => new Promise(function look(done) {
  const progress = document.querySelector("progress")?.value ?? 1
  if (progress > 0.1) done(progress)
  else setTimeout(look, 0, done)
})

await withBrowser(async ({ folder, downloads, open }) => {
  const page = await open("Cut list", backup(script, [take("Hola.", 1, 0, 1000)], { beeps: [1000] }))
  const wav = writeNoise(`${folder}/a.wav`, mono, 2000)
  await page.choose(wav.file)
  await page.waitFor(`Ready ${lines}`)

  await page.click("Download clips")
  assert(await page.run(progressPastATenth) < 0.9, "the page stood still until the ZIP was done")

  await until("the ZIP", () => downloads.length > 0)
  assert(openZip(downloads[0]).read("*.wav").equals(Buffer.concat(Array(lines).fill(clipOf(wav, 1000, 2000)))))
})
