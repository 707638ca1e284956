#!/usr/bin/env node
// Playing and downloading from files on the disk, which may change or go while they're in use.
import assert from "node:assert/strict"
import fs from "node:fs"
import { until, withBrowser } from "./helpers/browser.mjs"
import { backup, take } from "./helpers/courses.mjs"
import { clipOf, mono, soundOf, writeNoise } from "./helpers/wavs.mjs"
import { openZip } from "./helpers/zips.mjs"

const script = "# One\nAna: Hola.\nAna: pero | perro\n# Two\nAna: Hola.\nAna: pero\nLuis: Sí.\nLuis: No."
const takes = [
  take("Hola.", 1, 1000, 2000),
  take("pero", 2, 2000, 3000),
  take("perro", 2, 3000, 4000, { verdict: "fluffed" }),
  take("pero", 3, 4000, 5000),
  take("perro", 3, 5000, 6000),
  take("Sí.", 4, 0, 200_000, { voice: "Luis", recording: 2 }), // This doesn't end by itself while the test runs.
]

// Keeps what's played.
function spy() {
  const { createObjectURL } = URL, { play } = HTMLMediaElement.prototype
  URL.createObjectURL = blob => createObjectURL(window.blob = blob)
  HTMLMediaElement.prototype.play = function () {
    window.audio = this
    window.hasEnded = false
    this.addEventListener("pause", () => window.hasEnded = this.ended)
    return play.call(this)
  }
}

await withBrowser(async ({ folder, downloads, open }) => {
  const page = await open("Cut list", backup(script, takes, { beeps: [2000, 1000] }))
  await page.run(spy)

  let files = 0
  async function attach(recording, format, seconds) {
    const wav = writeNoise(`${folder}/${++files}.wav`, format, seconds * 1000)
    await page.choose(wav.file, `.recording:nth-child(${recording}) input[type=file]`)
    await page.waitFor(`${files}.wav has no beep`) // The page has then stopped reading it.
    return wav
  }

  async function playToTheEnd(label, expected) {
    await page.run(() => window.hasEnded = false)
    await page.click(label)
    await until("the sound to end", () => page.run(() => hasEnded))
    await until("Play to come back", async () => !(await page.shows("Stop")))
    const played = await page.run(async () => (await blob.bytes()).toBase64())
    assert(Buffer.from(played, "base64").subarray(-expected.length).equals(expected))
    assert(await page.run(() => blob.size) - expected.length <= 58)
  }

  const holdDownloadAfter = reads => page.holdRead(() => page.click("Download clips"), { after: reads })

  // Each kind of sound plays, and so does a whole reading.
  for (const format of [{ bits: 24, channels: 2, rate: 44_100 }, { bits: 32, channels: 2, rate: 192_000 }]) {
    await playToTheEnd("Play line 2.2", soundOf(await attach(1, format, 8), 6000, 7000))
  }

  const a = await attach(1, mono, 10)
  await attach(2, mono, 201)
  await page.click("Takes of line 1.2a")
  await playToTheEnd("Play take 2", soundOf(a, 4000, 6000))
  await page.click("Done")

  // A ZIP that's cancelled never arrives, and the next follows the cut list as it was at its click.
  let resume = await holdDownloadAfter(2)
  assert(await page.run(() => document.querySelector("progress").value > 0))
  await page.click("Cancel")
  await resume()
  resume = await holdDownloadAfter(0)
  for (const label of ["Takes of line 1.2a", "Use take 2", "Done"]) await page.click(label)
  const replacement = await attach(1, mono, 10)
  await resume()
  await until("the ZIP", () => downloads.length > 0)
  const zip = openZip(downloads[0])
  assert.equal(zip.names.join(" "), "L1.1.wav L1.2a.wav L1.2b.wav L2.1.wav L2.2.wav L2.3.wav clips.csv")
  assert.deepEqual(zip.read("L2.2.wav"), clipOf(a, 6000, 7000))

  // The first file goes after the reads for all five of its lines.
  resume = await holdDownloadAfter(5)
  fs.rmSync(replacement.file)
  await resume()
  await page.waitFor("Nothing was downloaded. 5.wav can no longer be read.")
  await page.click("Play line 1.1")
  await page.waitFor("5.wav couldn’t be played.")

  // This one has been changed since it was attached.
  fs.utimesSync((await attach(1, mono, 10)).file, 1, 1)
  await page.click("Download clips")
  await page.waitFor("Nothing was downloaded. 6.wav can no longer be read.")
  await page.type("Beep at, in recording 1", "2.5")
  await page.press("enter")
  await page.waitFor("Check recording 1 first: a file couldn’t be read")

  // Attaching it again mends that, as the page advises.
  fs.truncateSync(`${folder}/6.wav`, 44 + 9 * 16_000)
  await page.choose(`${folder}/6.wav`)
  await page.waitFor("6.wav · 0:00:09.00")
  await page.click("Download clips")
  await until("the second ZIP", () => downloads.length > 1)

  // Stop, leaving the Cut list and another window's beep each silence the real player.
  const beep = async () => (await open("Booth")).click("Beep and start the clock")
  for (const stop of [() => page.click("Stop line 2.3"), () => page.click("Script"), beep]) {
    await page.click("Cut list")
    await page.click("Play line 2.3")
    await until("the sound to start", () => page.run(() => !audio.paused && audio.currentTime > 0))
    await stop()
    await until("the sound to stop", () => page.run(() => audio.paused && !hasEnded && !audio.src))
  }

  assert.equal(downloads.length, 2)
})
