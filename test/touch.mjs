#!/usr/bin/env node
// Fingers on a tablet, in real time.
import assert from "node:assert/strict"
import { with_browser } from "./support/chromium.mjs"

const tests = []
const test = (title, run) => tests.push({ title, run })

const flick = [
  [0, [400, 950]],
  ...[1, 2, 3, 4, 5, 6, 7].map(move => [move === 1 ? 30 : 12, [400, 950 - 50 * move]]),
  [12],
]

const texts = (tab, selector) =>
  tab.read(`[...document.querySelectorAll("${selector}")].map(it => it.textContent.trim())`)
const figures = async tab => (await texts(tab, "main .figure")).join(" ")
const can_undo = tab => tab.read(`!!document.querySelector("[aria-label=Undo]:enabled")`)
const track_top = tab => tab.read(`document.querySelector(".rows").getBoundingClientRect().top`)
const middle_of = (tab, tie) => tab.middle(`[data-tie='${tie}']`)

// All that a finger could change, apart from what's in view.
async function state_of(tab) {
  const shown = await texts(tab, "[aria-pressed=true], [aria-selected=true], .caption [role=status]")
  return { shown, figures: await figures(tab), can_undo: await can_undo(tab) }
}

// The numbers of the saved survey's failed ties.
const failed = tab => tab.read(`(() => {
  const [, text] = Object.entries(localStorage).find(([key]) => key.endsWith("/survey"))
  return JSON.parse(text).ties.flatMap((tie, at) => tie.condition === "failed" ? [at + 1] : [])
})()`)

async function tap(tab, point) {
  await tab.touch([0, point], [40])
  await tab.rest()
}

async function start_survey(tab, length) {
  await tap(tab, await tab.middle("button", "New survey"))
  await tab.read(`document.querySelector("dialog [required]").select()`)
  await tab.send("Input.insertText", { text: `${length}` })
  await tap(tab, await tab.middle("dialog .primary"))
}

// The page hears nothing of these steps until they're over, as on the slowest device.
async function touch_while_stalled(tab, ...steps) {
  const time = 150 + steps.reduce((sum, [delay]) => sum + delay, 0)
  await tab.read(`setTimeout(() => { for (const end = Date.now() + ${time}; Date.now() < end;); })`)
  await tab.touch(...steps)
}

// The same numbers on every run, from 0 up to 1.
let seed = 7
const random = () => (seed = seed * 48271 % 2147483647) / 2147483647

// A finger that sets off within 40 degrees of straight up, and then may turn any way.
function drawn_scroll([x, y]) {
  let angle = (random() - 0.5) * 1.4
  const turn = (random() - 0.5) * 1.6, stride = 25 + 20 * random(), steps = [[0, [x, y]]]
  for (let move = 0; move < 5; move++, angle += turn) {
    x += stride * Math.sin(angle)
    y -= stride * Math.cos(angle)
    steps.push([12, [x, y]])
  }
  return [...steps, [12]]
}

test("on a slow tablet, a flick only scrolls", async tab => {
  const top = await track_top(tab)
  await tab.slow_down(4)
  await tab.touch(...flick)
  await tab.rest()
  assert(await track_top(tab) < top - 300)
  assert.equal(await figures(tab), "52 175 13 1")
  assert.equal(await can_undo(tab), false)
})

test("however a finger scrolls, and however late the page hears, only the view changes", async tab => {
  await tap(tab, await tab.middle("button", "After the work"))
  const before = await state_of(tab)
  for (let round = 0; round < 8; round++) {
    const steps = drawn_scroll([300 + 200 * random(), 700 + 200 * random()])
    await (round % 4 === 3 ? tab.touch(...steps) : touch_while_stalled(tab, ...steps))
    await tab.rest()
    assert.deepEqual(await state_of(tab), before, JSON.stringify(steps))
  }
  assert(await track_top(tab) < 0)
})

test("a finger that scrolls from the overview only scrolls", async tab => {
  await tap(tab, await tab.middle("[role=tab]", "Breaches"))
  const before = await state_of(tab), [x, y] = await tab.middle("main .map")
  await tab.touch([0, [x, y]], [30, [x, y - 40]], [12, [x, y - 80]], [12])
  await tab.rest()
  assert(await tab.read("scrollY") > 0)
  assert.deepEqual(await state_of(tab), before)
})

test("a pinch paints nothing, however late the page hears", async tab => {
  const before = await state_of(tab), apart = by => [[380 - by, 700], [440 + by, 700]]
  const spread = [0, 30, 60, 90].map(by => [12, ...apart(by)])
  await touch_while_stalled(tab, [0, apart(0)[0]], ...spread, [12])
  await tab.rest()
  assert.deepEqual(await state_of(tab), before)
})

test("a tap and a slide paint, however late the page hears", async tab => {
  await start_survey(tab, 300)
  const [first, from, along, to] = await Promise.all([3, 38, 39, 42].map(it => middle_of(tab, it)))
  await touch_while_stalled(tab, [0, first], [20, [first[0] + 3, first[1] - 5]], [20])
  await tab.rest()
  await touch_while_stalled(tab, [0, from], [20, along], [20, [along[0], to[1]]], [20, to], [20])
  await tab.rest()
  assert.deepEqual(await failed(tab), [3, 38, 39, 40, 41, 42])
})

// The number of a tie that's well within view, and where it is.
async function tie_in_view(tab) {
  const tie = 40 * Math.floor((700 - await track_top(tab)) / 108) + 20
  return [tie, await middle_of(tab, tie)]
}

test("a touch stops a glide and paints nothing, and a tap at rest paints", async tab => {
  await start_survey(tab, 3250)
  await tab.touch(...flick, [200, [400, 700]], [40])
  await tab.rest()
  assert.deepEqual(await failed(tab), [])
  assert.match((await texts(tab, "main .notice p"))[0], /^Ties 1–3250 /)

  const [tie, point] = await tie_in_view(tab)
  await tap(tab, point)
  assert.deepEqual(await failed(tab), [tie])
})

test("whatever a finger does on track that's gliding, only the view changes", async tab => {
  await start_survey(tab, 10000)
  const before = await state_of(tab)
  const endings = { tap: [[40]], hold: [[700]], slide: [[20, [430, 700]], [20, [470, 700]], [20]] }
  const devices = {
    quick: steps => tab.touch(...steps),
    stalled: steps => touch_while_stalled(tab, ...steps),
    async slow(steps) {
      await tab.slow_down(6)
      await tab.touch(...steps)
      await tab.slow_down(1)
    },
  }

  for (const [device, play] of Object.entries(devices)) {
    for (const [ending, steps] of Object.entries(endings)) {
      const delay = Math.round(50 + 300 * random())
      await play([...flick, [delay, [400, 700]], ...steps])
      await tab.rest()
      assert.deepEqual(await state_of(tab), before, `a ${ending} after ${delay} ms, ${device}`)
    }
  }
})

test("a touch that stops the whole page paints nothing", async tab => {
  const before = await state_of(tab)
  const on_figures = [0, 1, 2, 3, 4].map(move => [12, [400, 110 - 20 * move]])
  await tab.touch(...on_figures, [12], [100, [400, 500]], [40])
  await tab.rest()
  assert(await tab.read("scrollY") > 0)
  assert.deepEqual(await state_of(tab), before)
})

await with_browser(process.env.SITE, async open => {
  for (const { title, run } of tests) {
    try {
      await run(await open(820, 1180, true))
      console.log(`ok: ${title}`)
    } catch (error) {
      console.log(`FAILED: ${title}\n${error.message}`)
      process.exitCode = 1
    }
  }
})
