// The largest boards, and the timing of their search, which a script here and one in slow/ share.
import assert from "node:assert/strict"
import { openSite } from "./chromium.mjs"

// Twelve teams, with costs and usage near the limit of ten billion.
export function largestFile(departments, periods) {
  const names = Array.from({ length: departments + 12 }, (_, at) => `${at < departments ? "Department" : "Team"} ${at}`)
  const rows = [["Period", "Department", "Column", "Cost", "Measure", ...names]]
  for (let period = 0; period < periods; period++) {
    for (let at = 0; at < departments; at++) {
      const usage = (user) => ((at * 37 + 11 + period) * (user * user + 5) % 997 + 1) * 10_000_019
      const cells = names.map((_, user) => (user === at ? 0 : usage(user)))
      rows.push([`Period ${period + 1}`, names[at], at + 1, 1e10 - at, "hours", ...cells])
    }
  }

  for (const name of names.slice(departments)) rows.push(["", name, "team", "", "", ...names.map(() => "")])
  return rows.join("\n")
}

// Tries every order of the largest board that has this many periods.
export async function checkLargestSearch(periods, limitSeconds) {
  const inPage = await openSite()
  const { seconds, longestWait, verdict } = await inPage(async (csv, limit) => {
    await openFile(csv)
    button("Try every order").click()
    return { ...await until(() => textOf(".ranking"), limit), verdict: textOf(".verdict") }
  }, largestFile(8, periods), limitSeconds * 1000)

  console.log(`It took ${seconds.toFixed(1)} s, and held the page up for ${longestWait.toFixed(0)} ms at most.`)
  assert.match(verdict, /of 545,835 allowed orders[^]*The closest order/)
  assert.ok(seconds < limitSeconds && longestWait < 2000)
}
