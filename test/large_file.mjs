#!/usr/bin/env node
// A course of 1,500 lines, with an hour's file of 1 GB and then the largest that a WAV can be.
import assert from "node:assert/strict"
import { execFileSync } from "node:child_process"
import fs from "node:fs"
import { until, wavHeader, withBrowser } from "./helpers/browser.mjs"

const beepMs = 90_000, takeMs = 2500, longestPauseMs = 2000
const script = Array.from({ length: 1500 }, (_, i) => `${i % 30 ? "" : "#\n"}Ana: Frase ${i % 1000}.`).join("\n")
const takes = Array.from({ length: 1000 }, (_, i) => ({
  phrase: { text: `Frase ${i}.`, voice: "Ana" },
  pass: i, recording: 1, start: (i + 1) * takeMs, end: (i + 2) * takeMs, verdict: "kept",
}))

// It's silent but for the beep and a mark at the start of each take, so it takes little disk.
function writeFile(file, format, size) {
  const width = format.bits / 8, offset = ms => 44 + ms * format.rate / 1000 * format.channels * width
  const beep = Buffer.alloc(offset(250) - 44)
  for (let at = 0; at < beep.length; at += width) {
    const level = 0.1 * Math.sin(2 * Math.PI * 1000 * Math.floor(at / width / format.channels) / format.rate)
    if (width === 4) beep.writeFloatLE(level, at)
    else beep.writeIntLE(Math.round(level * 2 ** 23), at, width)
  }

  const handle = fs.openSync(file, "w")
  fs.writeSync(handle, wavHeader(format, size))
  fs.writeSync(handle, beep, 0, beep.length, offset(beepMs))
  for (const it of takes) fs.writeSync(handle, it.phrase.text, offset(beepMs + it.start))
  fs.ftruncateSync(handle, 44 + size)
  fs.closeSync(handle)
}

await withBrowser(async ({ folder, downloads, open }) => {
  const page = await open("Cut list", { script, session: { recordings: [{ started_at: 0 }], log: { takes } } })
  await page.run(() => new PerformanceObserver(list => {
    window.pause = Math.max(window.pause, ...list.getEntries().map(it => it.duration))
  }).observe({ type: "longtask" }))

  async function timed(what, steps) {
    await page.run(() => window.pause = 0)
    const start = Date.now()
    await steps()
    const pause = await page.run(() => new Promise(done => setTimeout(() => done(window.pause), 100)))
    console.log(`${what}: ${Date.now() - start} ms, and the page's longest pause was ${pause} ms`)
    assert(pause < longestPauseMs)
  }

  const beepAt = async () => Math.round(1000 * await page.run(() => document.querySelector(".recording label input").value))
  const hour = { bits: 24, channels: 2, rate: 48_000 }
  writeFile(`${folder}/hour.wav`, hour, 3600 * 288_000)
  await timed("attaching an hour", async () => {
    await page.choose(`${folder}/hour.wav`)
    await page.waitFor("s in hour.wav")
  })
  assert(await page.shows("hour.wav · 1:00:00.00") && await page.shows("Ready 1500"))
  const found = await beepAt()
  assert(Math.abs(found - beepMs) <= 10)

  // The last take, which is line 34.10's, is made as long as a take can be.
  await page.run(() => {
    const search = document.querySelector("input[type=search]")
    search.value = "Frase 999."
    search.dispatchEvent(new Event("input", { bubbles: true }))
  })
  await page.waitFor("34.10")
  await page.click("Takes of line 34.10")
  await page.waitFor("Take 1000")
  takes[999].end = takes[999].start + 300_000
  await timed("correcting a take", async () => {
    await page.run(seconds => {
      const field = document.querySelector("[aria-label='Out of take 1000']")
      field.value = seconds
      for (const type of ["input", "change"]) field.dispatchEvent(new Event(type, { bubbles: true }))
    }, ((found + takes[999].end) / 1000).toFixed(3))
    await page.waitFor("Reset")
  })
  await page.click("Done")

  await timed("its ZIP", async () => {
    await page.click("Download clips")
    await until("the ZIP", () => downloads.length > 0)
  })
  execFileSync("unzip", ["-tq", downloads[0]])
  assert.equal(execFileSync("unzip", ["-Z1", downloads[0]]).toString().trim().split("\n").length, 1501)

  const source = fs.openSync(`${folder}/hour.wav`)
  for (const [name, phrase] of [["L1.1.wav", 0], ["L34.10.wav", 999], ["L50.30.wav", 499]]) {
    const size = (takes[phrase].end - takes[phrase].start) * 288, expected = Buffer.alloc(size)
    fs.readSync(source, expected, 0, size, 44 + (found + takes[phrase].start) * 288)
    const clip = execFileSync("unzip", ["-p", downloads[0], name], { maxBuffer: Infinity })
    assert(clip.equals(Buffer.concat([wavHeader(hour, size), expected])))
  }

  // Five minutes more would run past the end of the next file.
  await page.click("Takes of line 34.10")
  await page.waitFor("Reset")
  await page.click("Reset take 1000")
  await page.click("Done")

  writeFile(`${folder}/largest.wav`, { bits: 32, channels: 2, rate: 192_000 }, 2 ** 32 - 40)
  await page.choose(`${folder}/largest.wav`)
  await page.waitFor("largest.wav · 0:46:36.20")
  await timed("finding the beep at 192 kHz", async () => {
    await page.click("Find the beep")
    await page.waitFor("s in largest.wav")
  })
  assert(Math.abs(await beepAt() - beepMs) <= 10)

  await page.click("Download clips")
  await page.waitFor("That ZIP would be over 2 GB. Download the clips lesson by lesson.")
  await page.run(() => {
    const select = document.querySelector(".clips-card select")
    select.value = "34"
    select.dispatchEvent(new Event("change", { bubbles: true }))
  })
  await page.waitFor("Ready 30")
  await page.click("Download clips")
  await until("the lesson's ZIP", () => downloads.length > 1)
  execFileSync("unzip", ["-tq", downloads[1]])
  assert.equal(execFileSync("unzip", ["-Z1", downloads[1]]).toString().trim().split("\n").length, 31)
})
