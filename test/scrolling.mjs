#!/usr/bin/env node
// A finger that scrolls changes only the view, however slow the device.
import assert from "node:assert/strict"
import {
  can_undo, failed, figures, middle_of, start_survey, state_of, track_top,
} from "./support/page.mjs"
import { random, run_tests, test } from "./support/runner.mjs"
import { flick, tablet, tap, touch_while_stalled } from "./support/tablet.mjs"

// A finger that sets off within 40 degrees of straight up, and then may turn any way.
function drawn_scroll([x, y]) {
  let angle = (random() - 0.5) * 1.4
  const turn = (random() - 0.5) * 1.6, stride = 25 + 20 * random(), steps = [[0, [x, y]]]
  for (let move = 0; move < 5; move++, angle += turn) {
    x += stride * Math.sin(angle)
    y -= stride * Math.cos(angle)
    steps.push([12, [x, y]])
  }
  return [...steps, [12]]
}

test("on a slow tablet, a flick only scrolls", async tab => {
  const top = await track_top(tab)
  await tab.slow_down(4)
  await tab.touch(...flick)
  await tab.rest()
  assert(await track_top(tab) < top - 300)
  assert.equal(await figures(tab), "52 175 13 1")
  assert.equal(await can_undo(tab), false)
})

test("however a finger scrolls, and however late the page hears, only the view changes", async tab => {
  await tap(tab, await tab.middle("button", "After the work"))
  const before = await state_of(tab)
  for (let round = 0; round < 8; round++) {
    const steps = drawn_scroll([300 + 200 * random(), 700 + 200 * random()])
    await (round % 4 === 3 ? tab.touch(...steps) : touch_while_stalled(tab, ...steps))
    await tab.rest()
    assert.deepEqual(await state_of(tab), before, JSON.stringify(steps))
  }
  assert(await track_top(tab) < 0)
})

test("a finger that scrolls from the overview only scrolls", async tab => {
  await tap(tab, await tab.middle("[role=tab]", "Breaches"))
  const before = await state_of(tab), [x, y] = await tab.middle("main .map")
  await tab.touch([0, [x, y]], [30, [x, y - 40]], [12, [x, y - 80]], [12])
  await tab.rest()
  assert(await tab.read("scrollY") > 0)
  assert.deepEqual(await state_of(tab), before)
})

test("a pinch paints nothing, however late the page hears", async tab => {
  const before = await state_of(tab), apart = by => [[380 - by, 700], [440 + by, 700]]
  const spread = [0, 30, 60, 90].map(by => [12, ...apart(by)])
  await touch_while_stalled(tab, [0, apart(0)[0]], ...spread, [12])
  await tab.rest()
  assert.deepEqual(await state_of(tab), before)
})

test("a tap and a slide paint, however late the page hears", async tab => {
  await start_survey(tab, 300, tap)
  const [first, from, along, to] = await Promise.all([3, 38, 39, 42].map(it => middle_of(tab, it)))
  await touch_while_stalled(tab, [0, first], [20, [first[0] + 3, first[1] - 5]], [20])
  await tab.rest()
  await touch_while_stalled(tab, [0, from], [20, along], [20, [along[0], to[1]]], [20, to], [20])
  await tab.rest()
  assert.deepEqual(await failed(tab), [3, 38, 39, 40, 41, 42])
})

await run_tests(tablet)
