// Helpers for tests of fingers on a tablet. Each test is given a tab with the sample in it.
import { with_browser } from "./chromium.mjs"

const tests = []
export const test = (title, run) => tests.push({ title, run })

export const flick = [
  [0, [400, 950]],
  ...[1, 2, 3, 4, 5, 6, 7].map(move => [move === 1 ? 30 : 12, [400, 950 - 50 * move]]),
  [12],
]

export const texts = (tab, selector) =>
  tab.read(`[...document.querySelectorAll("${selector}")].map(it => it.textContent.trim())`)
export const figures = async tab => (await texts(tab, "main .figure")).join(" ")
export const can_undo = tab => tab.read(`!!document.querySelector("[aria-label=Undo]:enabled")`)
export const track_top = tab => tab.read(`document.querySelector(".rows").getBoundingClientRect().top`)
export const middle_of = (tab, tie) => tab.middle(`[data-tie='${tie}']`)

// All that a finger could change, apart from what's in view.
export async function state_of(tab) {
  const shown = await texts(tab, "[aria-pressed=true], [aria-selected=true], .caption [role=status]")
  return { shown, figures: await figures(tab), can_undo: await can_undo(tab) }
}

// The numbers of the saved survey's failed ties.
export const failed = tab => tab.read(`(() => {
  const [, text] = Object.entries(localStorage).find(([key]) => key.endsWith("/survey"))
  return JSON.parse(text).ties.flatMap((tie, at) => tie.condition === "failed" ? [at + 1] : [])
})()`)

export async function tap(tab, point) {
  await tab.touch([0, point], [40])
  await tab.rest()
}

export async function start_survey(tab, length) {
  await tap(tab, await tab.middle("button", "New survey"))
  await tab.read(`document.querySelector("dialog [required]").select()`)
  await tab.send("Input.insertText", { text: `${length}` })
  await tap(tab, await tab.middle("dialog .primary"))
}

// The page hears nothing of these steps until they're over, as on the slowest device.
export async function touch_while_stalled(tab, ...steps) {
  const time = 150 + steps.reduce((sum, [delay]) => sum + delay, 0)
  await tab.read(`setTimeout(() => { for (const end = Date.now() + ${time}; Date.now() < end;); })`)
  await tab.touch(...steps)
}

// The same numbers on every run, from 0 up to 1.
let seed = 7
export const random = () => (seed = seed * 48271 % 2147483647) / 2147483647

export const run_tests = () => with_browser(process.env.SITE, async open => {
  for (const { title, run } of tests) {
    try {
      await run(await open(820, 1180, true))
      console.log(`ok: ${title}`)
    } catch (error) {
      console.log(`FAILED: ${title}\n${error.message}`)
      process.exitCode = 1
    }
  }
})
