#!/usr/bin/env node
// Loses the connection while a search is loading. A page test can't, since it fetches no worker.
import assert from "node:assert/strict"
import { faults, openSite, outage, stop } from "./chromium.mjs"
import { largestFile } from "./largest_board.mjs"

const sevenDepartments = `Department,Column,Cost,Measure,Technology,Personnel,Buildings,Legal,Security,Finance,Audit,Motor,Home,Life,Commercial
Technology,7,900000,hours,0,10,0,80,40,30,30,80,90,90,80
Personnel,3,2000000,hours,60,0,20,30,20,60,0,20,30,10,50
Buildings,2,1900000,hours,0,40,0,80,60,60,60,80,30,60,20
Legal,1,600000,hours,0,20,80,0,30,40,60,50,70,90,70
Security,6,1300000,hours,50,60,30,50,0,0,40,30,60,90,20
Finance,4,2100000,hours,30,40,40,10,10,0,80,80,20,60,20
Audit,5,1700000,hours,60,20,0,40,60,60,0,20,10,10,70`

async function checkSearch(file, fault) {
  const inPage = await openSite()
  await inPage(async (csv) => {
    await chooseFile(csv, "seven.csv")
    await until(() => button("Yes"))
    button("Yes").click()
    await until(() => button("Try every order"))
  }, sevenDepartments)

  Object.assign(outage, { of: file, fault })
  const refused = await inPage(async () => {
    button("Try every order").click()
    await until(() => /Check your connection|Something went wrong/.test(document.body.innerText))
    await until(() => button("Try every order"))
    return document.body.innerText
  })

  assert.ok(!refused.includes("Something went wrong."), "The page says that something went wrong.")
  assert.match(refused, /The search couldn't be loaded\. Check your connection\./)

  outage.of = null
  const finished = await inPage(async () => {
    button("Try every order").click()
    await until(() => textOf(".ranking"))
    return document.body.innerText
  })

  assert.match(finished, /Yours ranks 556 of 47,293 allowed orders[^]*It misplaces \$28,602\.78\./)
  assert.doesNotMatch(finished, /Something went wrong/)
}

// With several periods, the suggestion is loaded in the same way. It comes from trying every
// order if there are five departments, and from single moves if there are seven.
async function checkSuggestion(departments, file, fault) {
  const inPage = await openSite()
  await inPage(() => until(() => button("Save CSV")))
  Object.assign(outage, { of: file, fault })
  await inPage(async (csv) => {
    await openFile(csv)
    await until(() => button("Try again"))
  }, largestFile(departments, 2))

  outage.of = null
  const finished = await inPage(async () => {
    button("Try again").click()
    await until(() => button("Use this order"))
    return document.body.innerText
  })

  assert.doesNotMatch(finished, /Something went wrong/)
}

// A second period sends the suggestion for "Five departments" to a worker, but not the charges.
async function checkNewPeriod() {
  const inPage = await openSite()
  Object.assign(outage, { of: /\.wasm$/, fault: faults.missing })
  const failed = await inPage(async () => {
    await until(() => button("Add a period"))
    button("Add a period").click()
    await until(() => textOf("dialog"))
    const note = textOf(".period-note")
    enter("dialog input", "Q2")
    button("Save").click()
    await until(() => button("Try again"))
    return { note, motor: textOf(".team:first-child .final"), suggestion: textOf(".suggestion") }
  })

  assert.deepEqual(failed, {
    note: "It goes at the end, with a copy of the figures for Period 1.",
    motor: "$3,836,445.61",
    suggestion: "The search couldn't be run. Check your connection.Try again",
  })

  outage.of = null
  const verdict = await inPage(async () => {
    button("Try again").click()
    await until(() => button("Use this order"))
    return textOf(".verdict")
  })

  assert.match(verdict, /Yours ranks 178 of 321 allowed orders[^]*The closest order/)
  assert.match(verdict, /It misplaces \$364,457\.70 over all periods\./)
}

try {
  await checkNewPeriod()
  for (const file of [/\.js$/, /\.wasm$/]) {
    for (const [name, fault] of Object.entries(faults)) {
      console.log(`Trying ${name} on ${file}.`)
      await checkSearch(file, fault)
      for (const departments of [5, 7]) await checkSuggestion(departments, file, fault)
    }
  }
} finally {
  await stop()
}
