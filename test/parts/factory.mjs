// A large factory's register, and how the scripts put it in the page and time their steps.
export const range = (first, count) => Array.from({ length: count }, (_, at) => first + at)
export const cards = range(101, 100), firstSpare = 100_001
const operations = range(1, 20)

// 100 workers each sew 20 tickets a day, of 24 pieces at Tk 1.25, on 26 days a month. The old months
// have been paid and cleared out, the next has been paid, and any after that haven't. It's laid out
// as the version before corrections saved it.
export function largeRegister({ oldMonths, unpaidMonths }) {
  const months = range(0, oldMonths + 1 + unpaidMonths).map(month =>
    range(1, 26).map(day => new Date(Date.UTC(2022, month, day)).toISOString().slice(0, 10)))
  const shiftsIn = days => days.flatMap(day => cards.map(worker => ({ worker, day })))
  const oldDays = months.slice(0, oldMonths).flat(), cleared = shiftsIn(oldDays)
  const bundle = (cut_on, tickets) => ({ style: 1, label: { pieces: 24, cut_on }, tickets })
  const from = value => ({ changes: { [months[0][0]]: value } })

  let last_id = 1
  const sewn = shiftsIn(months.slice(oldMonths).flat()).map((shift, at) => {
    const isPaid = months[oldMonths].includes(shift.day)
    const payment = isPaid ? { run: oldMonths + 1, rate: 1.25 } : undefined
    const entry = { ...shift, work: "sewing", claimed: 24, allowed: 24, payment }
    const tickets = operations.map(number => [number, { entries: [{ id: ++last_id, ...entry }] }])
    return [cleared.length + at + 1, bundle(shift.day, tickets)]
  })

  return {
    workers: cards.map(card => [card, { name: `Worker ${card}` }]),
    styles: [[1, {
      code: "SH-1",
      name: "Shirt",
      last_number: operations.length,
      operations: operations.map(number =>
        ({ number, name: `Step ${number}`, rates: from({ sewing: 1.25, repair: 0.5 }) })),
    }]],
    bundles: [...sewn, ...range(firstSpare, 30).map(it => [it, bundle(months[0][0], [])])],
    minimums: from(480),
    present: cleared,
    runs: months.slice(0, oldMonths + 1).map(days => ({
      paid_on: days.at(-1),
      through: days.at(-1),
      days: shiftsIn(days).map(shift => [shift, { minimum: 480, earned: 600, top_up: 0 }]),
      held: [],
    })),
    retired: range(1, cleared.length),
    cleared_runs: oldMonths,
    cleared_work: operations.map(operation => [{ style: 1, operation, work: "sewing" }, oldDays]),
    last_id,
  }
}

export async function timed(step, work) {
  const start = Date.now()
  await work()
  console.log(`${step}: ${((Date.now() - start) / 1000).toFixed(1)} s`)
}

export async function restore(browser, file) {
  const tab = await browser.openTab()
  await tab.visit("/", "Latest tickets")
  await tab.click("button", "Backup")
  await tab.see("Restore a backup")
  await timed("Restoring", async () => {
    await tab.chooseFile(file)
    await tab.see("Restore this backup?")
    await tab.click("dialog button", "Replace")
    await tab.see("Step ")
  })

  return tab
}
