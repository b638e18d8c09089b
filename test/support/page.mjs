// The page's own parts: what it shows, what it has saved, and how a survey is started.

export const texts = (tab, selector) =>
  tab.read(`[...document.querySelectorAll("${selector}")].map(it => it.textContent.trim())`)
export const figures = async tab => (await texts(tab, "main .figure")).join(" ")
export const track_top = tab => tab.read(`document.querySelector(".rows").getBoundingClientRect().top`)
export const row_height = tab => tab.read(`document.querySelector(".track-row").offsetHeight`)
export const middle_of = (tab, tie) => tab.middle(`[data-tie='${tie}']`)

// This is undefined on a tab that has no Undo button.
export const can_undo = tab =>
  tab.read(`document.querySelector("[aria-label=Undo]")?.matches(":enabled")`)

// All that a finger could change, apart from what's in view.
export async function state_of(tab) {
  const shown = await texts(tab, "[aria-pressed=true], [aria-selected=true], .caption [role=status]")
  return { shown, figures: await figures(tab), can_undo: await can_undo(tab) }
}

// The numbers of the saved survey's failed ties.
export const failed = tab => tab.read(`(() => {
  const [, text] = Object.entries(localStorage).find(([key]) => key.endsWith("/survey"))
  return JSON.parse(text).ties.flatMap((tie, at) => tie.condition === "failed" ? [at + 1] : [])
})()`)

// `press` is a tap or a click.
export async function start_survey(tab, length, press) {
  await press(tab, await tab.middle("button", "New survey"))
  await tab.read(`document.querySelector("dialog [required]").select()`)
  await tab.send("Input.insertText", { text: `${length}` })
  await press(tab, await tab.middle("dialog .primary"))
}
