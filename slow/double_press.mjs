#!/usr/bin/env node
// Doubled keys and clicks in a course of 4,000 lines, also with the processor slowed four times.
import assert from "node:assert/strict"
import { twoInputs, withBrowser } from "../test/helpers/browser.mjs"
import { course } from "../test/helpers/courses.mjs"

for (const { slowdown = 1, hasCutList = false, presses = ["space", "space"] } of [
  {},
  { slowdown: 4 },
  { hasCutList: true },
  { presses: ["space", "f"] },
  { presses: ["click", "click"] },
]) {
  await withBrowser(async ({ open }) => {
    const page = await open("Booth", course(4000, 3900, { fluffEvery: 5 }))
    if (hasCutList) await (await open("Cut list")).waitFor("Takes read")
    await page.waitFor("Start your recorder")
    await page.slowDown(slowdown)

    const space = at => page.press("space", at)
    assert.equal(await page.slateAfter(1100, twoInputs(space, space)), "Standing by")
    assert(await page.shows("Recording 2 ·"))
    assert.equal(await page.slateAfter(1100, twoInputs(space, space)), "Take 4681")

    const button = await page.middleOf("[aria-label='Good take']")
    const [first, second] = presses.map(it => at => it === "click" ? page.clickAt(button, at) : page.press(it, at))
    for (let take = 4682; take <= 4691; take++) {
      assert.equal(await page.slateAfter(1100, twoInputs(first, second)), `Take ${take}`)
    }

    assert(await page.shows("3910 of 4,000 lesson lines covered"))
    await page.slateAfter(1100, space)
    assert.equal(await page.slateAfter(500, space), "Take 4693")
    console.log("passed:", { slowdown, hasCutList, presses })
  })
}
