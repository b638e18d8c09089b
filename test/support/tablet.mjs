// A tablet, and what a finger does on it.

export const tablet = { width: 820, height: 1180, has_touch: true }

export const flick = [
  [0, [400, 950]],
  ...[1, 2, 3, 4, 5, 6, 7].map(move => [move === 1 ? 30 : 12, [400, 950 - 50 * move]]),
  [12],
]

export async function tap(tab, point) {
  await tab.touch([0, point], [40])
  await tab.rest()
}

// The page hears nothing of these steps until they're over, as on the slowest device.
export async function touch_while_stalled(tab, ...steps) {
  const time = 150 + steps.reduce((sum, [delay]) => sum + delay, 0)
  await tab.read(`setTimeout(() => { for (const end = Date.now() + ${time}; Date.now() < end;); })`)
  await tab.touch(...steps)
}
