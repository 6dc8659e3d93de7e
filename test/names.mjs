#!/usr/bin/env node
// Checks where names and the words around them stand on the screen. A page test reads only the
// order in which they're written.
import assert from "node:assert/strict"
import { openSite, stop } from "./chromium.mjs"

const reversed = (text) => [...text].reverse().join("")
const unspaced = (text) => text.replaceAll(" ", "")

async function checkTwoDepartments(names) {
  const csv = [
    `Department,Column,Cost,Measure,${names}`,
    `${names[0]},1,600,h,0,20,50,30`,
    `${names[1]},2,300,h,10,0,10,80`,
    `${names[2]},team,,,,,,`,
    `${names[3]},team,,,,,,`,
  ].join("\n")

  const inPage = await openSite()
  const seen = await inPage(async (csv) => {
    const all = (selector) => [...document.querySelectorAll(selector)].map(asSeen)
    await openFile(csv)
    const traced = { finals: all(".final"), charge: all(".panel option")[5], payers: all(".payers li") }
    button("Comparison").click()
    await until(() => textOf(".equations"))
    return { ...traced, equations: all(".equations li") }
  }, csv)

  const [a, b, motor, home] = names.map(reversed)
  assert.deepEqual(seen, {
    finals: ["$346.67", "$553.33"],
    charge: `${a}→${b}`,
    payers: [`${motor} 38.5% $346.67`, `${home} 61.5% $553.33`].map(unspaced),
    equations: [
      `${a} = $600.00 + 10/100 of ${b} = $642.86`,
      `${b} = $300.00 + 20/100 of ${a} = $428.57`,
    ].map(unspaced),
  })
}

try {
  await checkTwoDepartments(["מחשוב", "בניינים", "רכב", "בית"])
  await checkTwoDepartments(["تقنية", "مباني", "سيارات", "منازل"])
} finally {
  await stop()
}
