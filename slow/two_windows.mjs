#!/usr/bin/env node
// A take in one window meets each kind of change in another, with 1,500 lines recorded.
import assert from "node:assert/strict"
import fs from "node:fs"
import { setTimeout as sleep } from "node:timers/promises"
import { twoInputs, until, withBrowser } from "../test/helpers/browser.mjs"
import { course } from "../test/helpers/courses.mjs"

await withBrowser(async ({ downloads, open }) => {
  const actor = await open("Booth", course(1600, 1500)), producer = await open("Cut list")
  const space = at => actor.press("space", at)

  async function enter(label, text) {
    await producer.type(label, text)
    return at => producer.press("enter", at)
  }

  async function click(selector) {
    const point = await producer.middleOf(selector)
    return at => producer.clickAt(point, at)
  }

  // `start` and `verdict` are take 3's.
  async function backUp() {
    const count = downloads.length
    for (const label of ["Script", "Back up", "Cut list"]) await producer.click(label)
    await until("the backup", () => downloads.length > count)
    const { log: { takes }, recordings: [{ beep_at }] } = JSON.parse(fs.readFileSync(downloads.at(-1))).session
    return { takes: takes.length, beep_at, start: takes[2].corrected?.start, verdict: takes[2].verdict }
  }

  // Each gets ready, and gives the input that makes its change.
  let takes = 1500, beep_at = 0
  const changes = [
    { ready: () => enter("In of take 3", `${(beep_at + 5100) / 1000}`), after: { start: 5100 } },
    { ready: () => click("dialog footer button"), after: { start: 5100, verdict: "rejected" }, pauses: true },
    { ready: () => click("[aria-label='Use take 3']"), after: { start: 5100 }, pauses: true },
    { ready: () => click("[aria-label='Reset take 3']") },
    { ready: () => enter("Beep at, in recording 1", `${(beep_at += 10) / 1000}`), isInDialog: false },
  ]

  await actor.slateAfter(1000, space)
  for (const ms of [0, 10, 20, 30, 50]) for (const isSpaceFirst of [true, false]) {
    for (const { ready, after, pauses, isInDialog = true } of changes) {
      if (await actor.slate() === "Standing by") await actor.slateAfter(1000, space)
      if (isInDialog) await producer.click("Takes of line 1.3")
      await producer.drawn()
      const change = await ready()
      await actor.slateAfter(1000, isSpaceFirst ? twoInputs(space, change, ms) : twoInputs(change, space, ms))
      await sleep(1000)

      const what = `${ready}, ${ms} ms ${isSpaceFirst ? "after" : "before"} Space`
      assert.equal(await actor.slate(), pauses ? "Standing by" : `Take ${takes + 2}`, what)
      assert.equal((await producer.texts(".stats dd"))[3], `${++takes}`, what)

      for (const page of [actor, producer]) await page.reload()
      assert.deepEqual(await backUp(), { takes, beep_at, start: undefined, verdict: "kept", ...after }, what)
    }
    console.log(`passed: ${ms} ms ${isSpaceFirst ? "after" : "before"} Space`)
  }
})
