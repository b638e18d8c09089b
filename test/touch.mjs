#!/usr/bin/env node
// Fingers on a tablet, in real time.
import assert from "node:assert/strict"
import { with_browser } from "./support/chromium.mjs"

const tests = []
const test = (title, run) => tests.push({ title, run })

const flick = [
  [0, [400, 950]],
  ...[1, 2, 3, 4, 5, 6, 7].map(move => [move === 1 ? 30 : 12, [400, 950 - 50 * move]]),
  [12],
]

const texts = (tab, selector) =>
  tab.read(`[...document.querySelectorAll("${selector}")].map(it => it.textContent.trim())`)
const figures = async tab => (await texts(tab, "main .figure")).join(" ")
const can_undo = tab => tab.read(`!document.querySelector("[aria-label=Undo]").disabled`)
const track_top = tab => tab.read(`document.querySelector(".rows").getBoundingClientRect().top`)

test("on a slow tablet, a flick only scrolls", async tab => {
  const top = await track_top(tab)
  await tab.slow_down(4)
  await tab.touch(...flick)
  await tab.rest()
  assert(await track_top(tab) < top - 300)
  assert.equal(await figures(tab), "52 175 13 1")
  assert.equal(await can_undo(tab), false)
})

await with_browser(process.env.SITE, async open => {
  for (const { title, run } of tests) {
    try {
      await run(await open(820, 1180, true))
      console.log(`ok: ${title}`)
    } catch (error) {
      console.log(`FAILED: ${title}\n${error.message}`)
      process.exitCode = 1
    }
  }
})
