#!/usr/bin/env node
// Real keys and clicks, on a page that's busy for 0.6 seconds after each. slow/ has a large course.
import assert from "node:assert/strict"
import { twoInputs, withBrowser } from "./helpers/browser.mjs"
import { course } from "./helpers/courses.mjs"

await withBrowser(async ({ open }) => {
  const page = await open("Booth", course(30, 20))
  await page.waitFor("Start your recorder")
  await page.run(() => {
    for (const type of ["keydown", "click"]) addEventListener(type, () => {
      for (const end = performance.now() + 600; performance.now() < end;);
    })
  })

  const space = at => page.press("space", at), fluff = at => page.press("f", at)

  assert.equal(await page.slateAfter(400, twoInputs(space, space)), "Standing by")
  assert.equal(await page.slateAfter(400, twoInputs(space, space)), "Take 21")
  assert.equal(await page.slateAfter(400, twoInputs(space, space)), "Take 22")
  assert.equal(await page.slateAfter(400, twoInputs(space, fluff)), "Take 23")

  const button = await page.middleOf("[aria-label='Good take']"), click = at => page.clickAt(button, at)
  assert.equal(await page.slateAfter(400, twoInputs(click, click)), "Take 24")
  assert.equal(await page.slateAfter(400, twoInputs(space, space, 1100)), "Take 26")
})
