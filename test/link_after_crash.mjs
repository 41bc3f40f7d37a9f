#!/usr/bin/env node
// A link that's the first visit after a crash is opened, and is saved beside the earlier work.
import assert from "node:assert/strict"
import { setTimeout as sleep } from "node:timers/promises"
import { serve, withBrowser } from "./support/browser.mjs"
import { expectListed, expectShown, follow, nominal } from "./support/links.mjs"

const site = await serve()

await withBrowser(async browser => {
  // Chromium writes the first change to its local storage after five seconds, and then waits a minute.
  const before = await browser.blankTab()
  await before.visit(site.address)
  await before.type("Title", "My fixture")
  await sleep(7000)
  await before.type("Smallest gap", "0.040")
  await before.pressEnter()
  await sleep(5000)
  await browser.kill()

  browser.start()
  const tab = await browser.blankTab()
  await follow(tab, site, nominal)
  await expectShown(tab, nominal)
  await sleep(10_000)
  await expectShown(tab, nominal)
  await tab.reload()
  await expectListed(tab, ["My fixture"], [nominal.title])
  await expectShown(tab, nominal)

  await tab.choose("My fixture")
  assert.equal(await tab.value("Smallest gap"), "0.040")
  assert.deepEqual(await tab.texts(".verdict h2"), ["Guaranteed to fit"])
})
