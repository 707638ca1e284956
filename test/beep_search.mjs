#!/usr/bin/env node
// A "Beep at" that's typed while Find the beep is still reading the file is kept.
import assert from "node:assert/strict"
import fs from "node:fs"
import { wavHeader, withBrowser } from "./helpers/browser.mjs"
import { course } from "./helpers/courses.mjs"

const mono = { bits: 16, channels: 1, rate: 8000 }, field = "Beep at, in recording 1"

// Thirty seconds of silence, but for a beep at two seconds.
const sound = Buffer.alloc(30 * 16_000)
for (let i = 0; i < 2000; i++) sound.writeInt16LE(3000 * Math.sin(Math.PI * i / 4), 32_000 + 2 * i)

await withBrowser(async ({ folder, open }) => {
  const page = await open("Cut list", course(1, 1))
  await page.type(field, "1")
  await page.press("enter")
  fs.writeFileSync(`${folder}/a.wav`, Buffer.concat([wavHeader(mono, sound.length), sound]))
  await page.choose(`${folder}/a.wav`)
  await page.waitFor("a.wav has no beep at 1.000 s")

  const resume = await page.holdRead(() => page.click("Find the beep"), { after: 5 })
  await page.type(field, "5")
  await page.press("enter")
  await resume()
  await page.waitFor("“Beep at” was changed during the search of a.wav, so it stays as it is.")
  await page.waitFor("a.wav has no beep at 5.000 s")
  assert.equal(await page.valueOf(field), "5.000")
})
