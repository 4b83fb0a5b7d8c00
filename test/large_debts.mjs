#!/usr/bin/env node
// A repayment in a large register, where every worker owes and has three years of repayments.
import assert from "node:assert/strict"
import fs from "node:fs"
import { withSite } from "./parts/chromium.mjs"
import { cards, largeRegister, range, restore, timed } from "./parts/factory.mjs"

// Run 2 takes back the 3,120.00 that run 1 paid each worker above the minimum. No later run pays
// above it, and each of those 35 shows four repayments of 10.00, which leaves 1,720.00.
function indebtedRegister() {
  const register = largeRegister({ oldMonths: 36, unpaidMonths: 1 })
  const [first, second, ...later] = register.runs
  for (const run of [second, ...later]) run.days.forEach(([, pay]) => pay.minimum = 600)
  register.cleared_amended = first.days.map(([shift]) => shift)
  second.days.push(...first.days.map(([shift]) => [shift, { minimum: 480, earned: -120, top_up: 0 }]))
  second.debts = cards.map(card => [card, { added: 3120 }])
  later.forEach((run, at) => {
    const reductions = range(0, 4).map(() => ({ kind: "repaid", day: run.paid_on, amount: 10 }))
    run.debts = cards.map(card => [card, { before: 3120 - 40 * at, reductions }])
  })

  return register
}

await withSite(process.env.SITE, async (startBrowser, folder) => {
  fs.writeFileSync(`${folder}/large.json`, JSON.stringify({ register: indebtedRegister() }))
  const tab = await restore(await startBrowser(), `${folder}/large.json`)
  await timed("Workers", () => tab.click("nav a", "Workers").then(() => tab.see("1,720.00")))
  await timed("Her repayments", async () => {
    await tab.click("[aria-label^='Worker 101 owes']")
    await tab.see("She owes Tk 1,720.00.")
  })

  assert.equal((await tab.texts("dialog li")).length, 140)
  await timed("Repaying", () => tab.type(["700"]).then(() => tab.see("1,020.00")))
  await timed("The draft", () => tab.click("nav a", "Pay").then(() => tab.see("Next pay run")))
  await tab.click("button", "Record as paid")
  await tab.see("Pay Tk 13,88,700.00 to 100 workers?")
  await timed("Recording", async () => {
    await tab.click("dialog button", "Pay")
    await tab.see("Cancel this run")
  })

  await tab.visit("/pay/38?show=101", "Owed before")
  assert.deepEqual(await tab.texts(".debt dd"), ["1,720.00", "700.00", "0.00", "1,020.00", "0.00"])
  assert.deepEqual(await tab.texts(".slip .total dd"), ["Tk 14,580.00"])
})
