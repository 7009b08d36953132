// The steps and readings that the scripts share.
export const labeled = label => `[aria-label="${label}"]`

export const plot = hides => labeled(`Hide ${hides}`)

// Plants or cuts hedges by the keyboard, as in `toggle(tab, "Bo from Ada")`.
export async function toggle(tab, ...plots) {
  for (const hides of plots) await tab.pressEnterIn(plot(hides))
}

export async function tally(tab) { return (await tab.texts(".tally strong"))[0] }

// The player's own hedges and crosses, and the rest of what a step on the map can change.
export function shown(tab) {
  return tab.run(() => {
    const all = selector => [...document.querySelectorAll(selector)]
    return {
      hedges: all(".plot:has(.shrub)").map(it => it.ariaLabel.replace("Hide ", "")).sort(),
      crosses: all(".cross").map(it => it.dataset.cross).sort(),
      sky: all(".sky")[0].textContent,
      beliefs: all(".notebook h2")[0]?.textContent ?? null,
      answers: all(".answer").length,
      isPencilOn: all(".pencil[aria-checked=true]").length > 0,
      canUndo: !all("[aria-label=Undo]")[0].disabled,
      canRedo: !all("[aria-label=Redo]")[0].disabled,
    }
  })
}

// What's shown when an island has just been opened.
export const opened = hedges => ({
  hedges: [...hedges].sort(),
  crosses: [],
  sky: "Day 1",
  beliefs: null,
  answers: 0,
  isPencilOn: false,
  canUndo: false,
  canRedo: false,
})

// Choices that a seed repeats.
export class Random {
  constructor(seed) { this.state = Math.imul(seed, 2654435761) >>> 0 }

  pick(choices) {
    this.state = (Math.imul(this.state, 1664525) + 1013904223) >>> 0
    return choices[Math.floor(this.state / 2 ** 32 * choices.length)]
  }
}
