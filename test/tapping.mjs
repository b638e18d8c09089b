#!/usr/bin/env node
// Taps that come hard on the heels of another tap, or of typing.
import assert from "node:assert/strict"
import { can_undo, failed, figures, middle_of, start_survey } from "./support/page.mjs"
import { run_tests, test } from "./support/runner.mjs"
import { tablet, tap } from "./support/tablet.mjs"

// Each tap is a little way from the one before, as a finger's would be.
async function tap_quickly(tab, [x, y], count) {
  const taps = Array.from({ length: count }, (_, at) => [[150, [x + 6 * at, y + 4 * at]], [40]])
  await tab.touch(...taps.flat())
  await tab.rest()
}

for (const count of [2, 3]) {
  test(`${count} taps on a breach's link only show its place`, async tab => {
    await tap(tab, await tab.middle("[role=tab]", "Breaches"))
    await tap_quickly(tab, await tab.middle("main li button", "Ties 121–124"), count)
    assert.equal(await can_undo(tab), false)
    assert.match(await tab.read(`document.querySelector(".caption").textContent`), /^Tie 121 /)
    assert.equal(await figures(tab), "52 175 13 1")
  })
}

test("a double tap on Start paints nothing, and a later tap there does", async tab => {
  await tap(tab, await tab.middle("button", "New survey"))
  const start = await tab.middle("dialog .primary")
  await tap_quickly(tab, start, 2)
  assert.deepEqual(await failed(tab), [])
  await tap(tab, start)
  assert.equal((await failed(tab)).length, 1)
})

test("quick taps that begin on the track all paint", async tab => {
  await start_survey(tab, 300, tap)
  const ties = [20, 21, 22], points = await Promise.all(ties.map(tie => middle_of(tab, tie)))
  await tab.touch(...points.flatMap(point => [[80, point], [40]]))
  await tab.rest()
  assert.deepEqual(await failed(tab), ties)
})

test("a tap paints, and so does a slide straight after it", async tab => {
  await start_survey(tab, 300, tap)
  const [tapped, first, ...rest] = await Promise.all([3, 5, 6, 7, 8, 9].map(it => middle_of(tab, it)))
  await tab.touch([0, tapped], [40], [100, first], ...rest.map(point => [20, point]), [20])
  await tab.rest()
  assert.deepEqual(await failed(tab), [3, 5, 6, 7, 8, 9])
})

test("Print list straight after typing prints what was typed", async tab => {
  await tab.read(`{
    window.print = () => window.printed = document.querySelector(".printout .detail").textContent
    const field = document.querySelector("aside [inputmode]")
    field.focus({ preventScroll: true })
    field.select()
  }`)
  await tab.send("Input.insertText", { text: "400" })
  await tab.read("scrollTo(0, 0)")
  await tab.rest()
  await tap(tab, await tab.middle(".print"))
  assert.equal(await tab.read("window.printed"), "in 400 ties")
})

await run_tests(tablet)
