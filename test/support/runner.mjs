// Runs a script's tests in turn. Each is given a fresh tab with the sample in it.
import { with_browser } from "./chromium.mjs"

const tests = []
export const test = (title, run) => tests.push({ title, run })

// The same numbers on every run, from 0 up to 1.
let seed = 7
export const random = () => (seed = seed * 48271 % 2147483647) / 2147483647

export const run_tests = ({ width, height, has_touch }) => with_browser(process.env.SITE, async open => {
  for (const { title, run } of tests) {
    try {
      await run(await open(width, height, has_touch))
      console.log(`ok: ${title}`)
    } catch (error) {
      console.log(`FAILED: ${title}\n${error.message}`)
      process.exitCode = 1
    }
  }
})
