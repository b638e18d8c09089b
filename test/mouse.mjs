#!/usr/bin/env node
// What a page test's mouse lacks: a middle button, and a wheel that turns wherever it's held.
import assert from "node:assert/strict"
import { failed, middle_of, row_height, start_survey, texts, track_top } from "./support/page.mjs"
import { run_tests, test } from "./support/runner.mjs"

const mouse = (tab, type, [x, y], details) =>
  tab.send("Input.dispatchMouseEvent", { type, x, y, ...details })

async function click(tab, point, button = "left") {
  await mouse(tab, "mouseMoved", point)
  await mouse(tab, "mousePressed", point, { button, clickCount: 1 })
  await mouse(tab, "mouseReleased", point, { button, clickCount: 1 })
  await tab.rest()
}

async function start_sound_track(tab, length) {
  await start_survey(tab, length, click)
  await click(tab, await tab.middle("main .notice button"))
}

test("only the left button paints, or moves the cursor", async tab => {
  await start_sound_track(tab, 300)
  for (const button of ["right", "middle"]) {
    await click(tab, await middle_of(tab, 20), button)
    assert.deepEqual(await failed(tab), [])
    assert.match((await texts(tab, ".caption [role=status]"))[0], /^Tie 1 /)
  }

  await click(tab, await middle_of(tab, 21))
  assert.deepEqual(await failed(tab), [21])
})

test("a drag runs to the tie that the wheel brings under the pointer", async tab => {
  await start_sound_track(tab, 1000)
  const [first, next] = [await middle_of(tab, 20), await middle_of(tab, 21)]
  const top = await track_top(tab), two_rows = 2 * await row_height(tab)
  const held = { button: "left", buttons: 1 }
  await mouse(tab, "mousePressed", first, { ...held, clickCount: 1 })
  await mouse(tab, "mouseMoved", next, held)
  await mouse(tab, "mouseWheel", next, { ...held, deltaX: 0, deltaY: two_rows })
  await tab.rest()
  assert.equal(await track_top(tab), top - two_rows)
  await mouse(tab, "mouseReleased", next, { button: "left", clickCount: 1 })
  await tab.rest()
  assert.deepEqual(await failed(tab), Array.from({ length: 102 }, (_, at) => 20 + at))
})

await run_tests({ width: 1280, height: 900, has_touch: false })
