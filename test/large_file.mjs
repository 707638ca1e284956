#!/usr/bin/env node
// A course of 1,500 lines, with an hour's file of 1 GB and then the largest that a WAV can be.
import assert from "node:assert/strict"
import { until, withBrowser } from "./helpers/browser.mjs"
import { backup, take } from "./helpers/courses.mjs"
import { beep, bytesIn, clipOf, writeWav } from "./helpers/wavs.mjs"
import { openZip } from "./helpers/zips.mjs"

const beepMs = 90_000, takeMs = 2500, longestPauseMs = 2000
const script = Array.from({ length: 1500 }, (_, i) => `${i % 30 ? "" : "#\n"}Ana: Frase ${i % 1000}.`).join("\n")
const takes = Array.from({ length: 1000 }, (_, i) => take(`Frase ${i}.`, i, (i + 1) * takeMs, (i + 2) * takeMs))

// It's silent but for the beep and a mark at the start of each take, so it takes little disk.
function writeRecording(file, format, size) {
  const marks = takes.map(it => [beepMs + it.start, Buffer.from(it.phrase.text)])
  return writeWav(file, format, size, [[beepMs, beep(format)], ...marks])
}

await withBrowser(async ({ folder, downloads, open }) => {
  const page = await open("Cut list", backup(script, takes))
  await page.run(() => new PerformanceObserver(list => {
    window.pause = Math.max(window.pause, ...list.getEntries().map(it => it.duration))
  }).observe({ type: "longtask" }))

  async function timed(what, steps) {
    await page.run(() => window.pause = 0)
    const start = Date.now()
    await steps()
    const pause = await page.run(() => new Promise(done => setTimeout(() => done(window.pause), 100)))
    console.log(`${what}: ${Date.now() - start} ms, and the page's longest pause was ${pause} ms`)
    assert(pause < longestPauseMs)
  }

  const beepAt = async () => Math.round(1000 * await page.valueOf("Beep at, in recording 1"))
  const format = { bits: 24, channels: 2, rate: 48_000 }
  const hour = writeRecording(`${folder}/hour.wav`, format, bytesIn(format, 3_600_000))
  await timed("attaching an hour", async () => {
    await page.choose(hour.file)
    await page.waitFor("s in hour.wav")
  })
  assert(await page.shows("hour.wav · 1:00:00.00") && await page.shows("Ready 1500"))
  const found = await beepAt()
  assert(Math.abs(found - beepMs) <= 10)

  // The last take, which is line 34.10's, is made as long as a take can be.
  await page.type("Search", "Frase 999.")
  await page.waitFor("34.10")
  await page.click("Takes of line 34.10")
  await page.waitFor("Take 1000")
  takes[999].end = takes[999].start + 300_000
  await timed("correcting a take", async () => {
    await page.type("Out of take 1000", ((found + takes[999].end) / 1000).toFixed(3))
    await page.press("enter")
    await page.waitFor("Reset")
  })
  await page.click("Done")

  await timed("its ZIP", async () => {
    await page.click("Download clips")
    await until("the ZIP", () => downloads.length > 0)
  })
  const zip = openZip(downloads[0])
  assert.equal(zip.names.length, 1501)
  for (const [name, { start, end }] of [["L1.1.wav", takes[0]], ["L34.10.wav", takes[999]], ["L50.30.wav", takes[499]]]) {
    assert(zip.read(name).equals(clipOf(hour, found + start, found + end)))
  }

  // Five minutes more would run past the end of the next file.
  await page.click("Takes of line 34.10")
  await page.waitFor("Reset")
  await page.click("Reset take 1000")
  await page.click("Done")

  writeRecording(`${folder}/largest.wav`, { bits: 32, channels: 2, rate: 192_000 }, 2 ** 32 - 40)
  await page.choose(`${folder}/largest.wav`)
  await page.waitFor("largest.wav · 0:46:36.20")
  await timed("finding the beep at 192 kHz", async () => {
    await page.click("Find the beep")
    await page.waitFor("s in largest.wav")
  })
  assert(Math.abs(await beepAt() - beepMs) <= 10)

  await page.click("Download clips")
  await page.waitFor("That ZIP would be over 2 GB. Download the clips lesson by lesson.")
  await page.pick("Clips for", "34")
  await page.waitFor("Ready 30")
  await page.click("Download clips")
  await until("the lesson's ZIP", () => downloads.length > 1)
  assert.equal(openZip(downloads[1]).names.length, 31)
})
