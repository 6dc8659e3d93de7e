#!/usr/bin/env node
// Times edits and moves on boards of twelve periods and twelve teams.
import assert from "node:assert/strict"
import { openSite, stop } from "./chromium.mjs"
import { largestFile } from "./largest_board.mjs"

// This runs in the page. A change is timed until its charges are painted, and then its suggestion.
async function timeChanges(csv) {
  const isAdvised = () => /Use this order|comes closer/.test(textOf(".suggestion"))
  const times = {}
  async function time(name, change) {
    await until(isAdvised)
    const [before, start] = [textOf(".final"), performance.now()]
    change()
    await until(() => textOf(".final") !== before)
    await new Promise((resume) => requestAnimationFrame(() => setTimeout(resume)))
    const charges = performance.now() - start
    const { longestWait } = await until(isAdvised)
    times[name] = [...times[name] ?? [], { charges, suggestion: performance.now() - start, longestWait }]
  }

  await openFile(csv)
  await until(isAdvised)
  button("Use this order").click()
  for (const period of ["all", "11"]) {
    await pause()
    enter(".periods select", period)
    for (const tab of ["Trace", "Comparison", "Statements"]) {
      button(tab).click()
      await pause()
      for (const step of ["Undo", "Redo", "Undo", "Redo"]) {
        await time(`${step} of a move, with ${tab} of ${period}`, () => button(step).click())
      }
    }

    for (const step of ["Largest first", "Undo", "Largest first", "Undo"]) {
      await time(`${step}, with Statements of ${period}`, () => button(step).click())
    }
  }

  button("Costs and usage").click()
  await until(() => document.querySelector(".cost input"))
  for (const cost of ["1", "2000000000"]) await time("an edit", () => enter(".cost input", cost))
  return times
}

try {
  // Four departments are the most that the page searches itself, and six that it ranks unasked.
  for (const departments of [4, 6, 8]) {
    const inPage = await openSite()
    for (const [name, tries] of Object.entries(await inPage(timeChanges, largestFile(departments, 12)))) {
      // The better of two tries counts, since other tests share the machine.
      const [charges, suggestion, longestWait] =
        ["charges", "suggestion", "longestWait"].map((key) => Math.round(Math.min(...tries.map((it) => it[key]))))
      console.log(`${departments} departments, ${name}: charges in ${charges} ms, suggestion in ${suggestion} ms.`)
      assert.ok(charges < 500 && suggestion < 5000 && longestWait < 500)
    }
  }
} finally {
  await stop()
}
