// Links to a pin in a hole, and what a tab that has followed one has to show.
import assert from "node:assert/strict"
import { setTimeout as sleep } from "node:timers/promises"

function pinInHole(title, size, tolerance, verdict, worst) {
  const rows = [
    { id: 0, name: "Hole", direction: "opens", size: "12.000", over: "0.018", under: "0.000" },
    { id: 1, name: "Pin", direction: "closes", size, over: tolerance, under: tolerance },
  ]
  const sheet = { title, rows, smallest_gap: "0.010", largest_gap: "0.060" }
  const fragment = `#stack-up=${Buffer.from(JSON.stringify(sheet)).toString("base64url")}`
  return { title, fragment, verdict, worst }
}

export const nominal = pinInHole("Pin in a hole", "12.000", "0.010", "Too many won't fit", "−0.010 to 0.028")
export const fitting = title => pinInHole(title, "11.975", "0.009", "Guaranteed to fit", "0.016 to 0.052")
export const thin = fitting("Pin 11.975")
export const thick = pinInHole("Pin 12.021", "12.021", "0.009", "Can't fit", "−0.030 to 0.006")

export async function follow(tab, site, link) {
  await tab.visit(site.address + link.fragment)
  await tab.waitFor("the notice", it => document.body.textContent.includes(it), `Opened “${link.title}” from the link.`)
}

export async function expectShown(tab, link) {
  const shown = await tab.run(() => [
    document.querySelector('[aria-label="Title"]').value,
    ...[".verdict h2", ".figures dd"].map(it => document.querySelector(it)?.textContent),
  ])
  assert.deepEqual(shown, [link.title, link.verdict, link.worst])
}

// Another tab's saves take a moment to be heard of, so a menu gets some time to come right.
export async function expectListed(tab, earlier, added) {
  const expected = [...earlier, ...added.toSorted()]
  let listed
  for (let tries = 0; tries < 50 && `${listed}` !== `${expected}`; tries++) {
    await sleep(100)
    const lines = await tab.menu()
    listed = [...lines.slice(0, earlier.length), ...lines.slice(earlier.length).sort()]
  }
  assert.deepEqual(listed, expected)
}
