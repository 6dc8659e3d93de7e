#!/usr/bin/env node
// Checks where names and the words around them stand on the screen. A page test reads only the
// order in which they're written.
import assert from "node:assert/strict"
import { openSite, stop } from "./chromium.mjs"

const reversed = (text) => [...text].reverse().join("")
const unspaced = (text) => text.replaceAll(" ", "")

async function checkTwoDepartments(names) {
  const csv = [
    `Department,Column,Cost,Measure,${names}`,
    `${names[0]},1,600,h,0,20,50,30`,
    `${names[1]},2,300,h,10,0,10,80`,
    `${names[2]},team,,,,,,`,
    `${names[3]},team,,,,,,`,
  ].join("\n")

  const inPage = await openSite()
  const seen = await inPage(async (csv) => {
    const all = (selector) => [...document.querySelectorAll(selector)].map(asSeen)
    await openFile(csv)
    const traced = { finals: all(".final"), charge: all(".panel option")[5], payers: all(".payers li") }
    button("Comparison").click()
    await until(() => textOf(".equations"))
    return { ...traced, equations: all(".equations li") }
  }, csv)

  const [a, b, motor, home] = names.map(reversed)
  assert.deepEqual(seen, {
    finals: ["$346.67", "$553.33"],
    charge: `${a}→${b}`,
    payers: [`${motor} 38.5% $346.67`, `${home} 61.5% $553.33`].map(unspaced),
    equations: [
      `${a} = $600.00 + 10/100 of ${b} = $642.86`,
      `${b} = $300.00 + 20/100 of ${a} = $428.57`,
    ].map(unspaced),
  })
}

// Each kind of name as it's written, and as it's seen from left to right. A letter takes the place
// of the #, to tell the names apart. It's a Hebrew one, unless the kind lists others.
const kinds = {
  "Hebrew": ["אב#", "#בא"],
  "Arabic": ["تق#", "#قت"],
  "Hebrew that ends in a number and a sign": ["אב# 25!", "!25 #בא"],
  "Hebrew that begins with a number": ["25 אב#", "#בא 25"],
  "Hebrew and then English": ["א# IT", "IT #א"],
  "English and then Hebrew": ["IT א#", "IT #א"],
  "Arabic digits": ["#١٢", "#١٢", "٠١٢٣٤٥٦٧٨٩٫"],
  "an override that's never ended": ["\u202exy#", "#yx", "abcdefghijk"],
  "an isolate that's never ended": ["\u2067א#", "#א"],
  "an isolate that's ended and was never begun": ["\u2069א#", "#א"],
  "a paragraph break": ["אב\u2029ג#", "#גבא"],
}

// This runs in the page. It goes through each screen that has a name on it, and reads every line.
async function readScreens([a, b, c, motor, home, tickets, people, rooms, first, second, file]) {
  const style = new CSSStyleSheet()
  style.replaceSync("* { white-space: nowrap !important }")
  document.adoptedStyleSheets = [style]
  const lineOf = (it) => (/^inline(-block)?$/.test(getComputedStyle(it).display) ? lineOf(it.parentElement) : it)

  const screens = []
  async function read(screen, selector) {
    await until(() => textOf(selector))
    await pause()
    const within = [...document.querySelectorAll(selector)].at(-1)
    const shown = textNodes(within).filter((node) => !node.parentElement.closest("option, title, .toast, .sr-only"))
    const lines = selector === ".toast" ? [textNodes(within)] : Map.groupBy(shown, (it) => lineOf(it.parentElement)).values()
    const seen = [...[...lines].map(leftToRight), ...[...within.querySelectorAll("option, title, input")].map(asSeen)]
    screens.push(...seen.filter((line) => line).map((line) => `${screen}: ${line}`))
  }

  async function readToast(start, cause) {
    await cause()
    await until(() => textOf(".toast").includes(start))
    await read(start, ".toast")
  }

  const csv = [
    `Period,Department,Column,Cost,Measure,${[a, b, c, motor, home]}`,
    `${first},${a},1,600,${tickets},0,20,10,50,20`,
    `${first},${b},1,240,${people},40,0,10,10,40`,
    `${first},${c},2,360,${rooms},50,10,0,10,30`,
    `${second},${a},1,900,${tickets},0,40,20,20,20`,
    `${second},${b},1,300,${people},50,0,10,0,0`,
    `${second},${c},2,300,${rooms},10,50,0,60,30`,
  ].join("\n")

  await readToast("wasn't opened", () => chooseFile(csv.replace(",900,", ",,"), file))
  await chooseFile(`Department,Column,Cost,Measure,${motor}`, file)
  await read("one team", "dialog")
  button("Cancel").click()
  await until(() => !textOf("dialog"))
  await chooseFile(csv, file)
  await read("two teams", "dialog")
  await readToast("Opened", () => button("Yes").click())
  await readToast("Largest first refused", () => button("Largest first").click())

  for (const period of ["all", "0"]) {
    enter(".periods select", period)
    for (const tab of ["Trace", "Comparison", "Statements", "Costs and usage"]) {
      button(tab).click()
      await read(`${tab} of ${period}`, "main")
    }
  }

  const [department, team] = [0, 3].map((party) => document.querySelectorAll(".figures td button")[party])
  for (const [opener, field, text] of [
    [department, "dialog fieldset input", "x"],
    [team, "dialog fieldset input", "x"],
    [button("Add a department"), "dialog input", home],
    [button("Edit period"), "dialog input", second],
    [button("Add a period"), "dialog input", first],
  ]) {
    opener.click()
    await until(() => textOf("dialog"))
    enter(field, text)
    button("Save").click()
    await until(() => textOf("dialog .alert"))
    await read("a form", "dialog")
    button("Cancel").click()
    await until(() => !textOf("dialog"))
  }

  return screens
}

// Every line has to look as it does with English names, but for the names themselves.
async function checkEveryScreen() {
  const english = [..."abcdefghijk"].map((letter) => `Xq${letter}`)
  const plain = await (await openSite())(readScreens, english)
  assert.ok(english.every((name) => plain.some((line) => line.includes(name))))

  const wrong = []
  for (const [kind, [written, seen, letters = "גדהוזחטיכלמ"]] of Object.entries(kinds)) {
    const lines = await (await openSite())(readScreens, [...letters].map((it) => written.replace("#", it)))
    const nameSeen = (name) => unspaced(seen.replace("#", letters[english.indexOf(name)]))
    const expected = plain.map((line) => line.replace(/Xq./g, nameSeen))
    assert.equal(lines.length, expected.length)
    const faults = lines.flatMap((line, at) => (line === expected[at] ? [] : [[line, expected[at]]]))
    if (faults.length > 0) wrong.push(`${kind}: ${faults.length} of ${lines.length} lines, such as\n${faults[0].join("\nfor\n")}`)
  }

  assert.ok(wrong.length === 0, wrong.join("\n"))
}

try {
  await checkEveryScreen()
  await checkTwoDepartments(["מחשוב", "בניינים", "רכב", "בית"])
  await checkTwoDepartments(["تقنية", "مباني", "سيارات", "منازل"])
} finally {
  await stop()
}
