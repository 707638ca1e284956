#!/usr/bin/env node
// A "Beep at" that's typed while Find the beep is still reading the file is kept.
import assert from "node:assert/strict"
import { withBrowser } from "./helpers/browser.mjs"
import { course } from "./helpers/courses.mjs"
import { beep, bytesIn, mono, writeWav } from "./helpers/wavs.mjs"

const field = "Beep at, in recording 1"

await withBrowser(async ({ folder, open }) => {
  const page = await open("Cut list", course(1, 1))
  await page.type(field, "1")
  await page.press("enter")
  writeWav(`${folder}/a.wav`, mono, bytesIn(mono, 30_000), [[2000, beep(mono)]])
  await page.choose(`${folder}/a.wav`)
  await page.waitFor("a.wav has no beep at 1.000 s")

  const resume = await page.holdRead(() => page.click("Find the beep"), { after: 5 })
  await page.type(field, "5")
  await page.press("enter")
  await resume()
  await page.waitFor("“Beep at” was changed during the search of a.wav, so it stays as it is.")
  await page.waitFor("a.wav has no beep at 5.000 s")
  assert.equal(await page.valueOf(field), "5.000")
})
