#!/usr/bin/env node
// A finger that stops a glide changes only the view.
import assert from "node:assert/strict"
import {
  failed, middle_of, row_height, start_survey, state_of, texts, track_top,
} from "./support/page.mjs"
import { random, run_tests, test } from "./support/runner.mjs"
import { flick, tablet, tap, touch_while_stalled } from "./support/tablet.mjs"

// The number of a tie that's well within view, and where it is.
async function tie_in_view(tab) {
  const tie = 40 * Math.floor((700 - await track_top(tab)) / await row_height(tab)) + 20
  return [tie, await middle_of(tab, tie)]
}

test("a touch stops a glide and paints nothing, and a tap at rest paints", async tab => {
  await start_survey(tab, 3250, tap)
  await tab.touch(...flick, [200, [400, 700]], [40])
  await tab.rest()
  assert.deepEqual(await failed(tab), [])
  assert.match((await texts(tab, "main .notice p"))[0], /^Ties 1–3250 /)

  const [tie, point] = await tie_in_view(tab)
  await tap(tab, point)
  assert.deepEqual(await failed(tab), [tie])
})

test("whatever a finger does on track that's gliding, only the view changes", async tab => {
  await start_survey(tab, 10000, tap)
  const before = await state_of(tab)
  const endings = { tap: [[40]], hold: [[700]], slide: [[20, [430, 700]], [20, [470, 700]], [20]] }
  const devices = {
    quick: steps => tab.touch(...steps),
    stalled: steps => touch_while_stalled(tab, ...steps),
    async slow(steps) {
      await tab.slow_down(6)
      await tab.touch(...steps)
      await tab.slow_down(1)
    },
  }

  for (const [device, play] of Object.entries(devices)) {
    for (const [ending, steps] of Object.entries(endings)) {
      const delay = Math.round(50 + 300 * random())
      await play([...flick, [delay, [400, 700]], ...steps])
      await tab.rest()
      assert.deepEqual(await state_of(tab), before, `a ${ending} after ${delay} ms, ${device}`)
    }
  }
})

test("a touch that stops the whole page paints nothing", async tab => {
  const before = await state_of(tab)
  const on_figures = [0, 1, 2, 3, 4].map(move => [12, [400, 110 - 20 * move]])
  await tab.touch(...on_figures, [12], [100, [400, 500]], [40])
  await tab.rest()
  assert(await tab.read("scrollY") > 0)
  assert.deepEqual(await state_of(tab), before)
})

await run_tests(tablet)
