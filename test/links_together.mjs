#!/usr/bin/env node
// Two links that load at the same moment each open in their own tab, and both are saved.
import { setTimeout as sleep } from "node:timers/promises"
import { serve, withBrowser } from "./support/browser.mjs"
import { expectListed, expectShown, follow, thick, thin } from "./support/links.mjs"

const site = await serve()

async function openTogether(browser, links, earlier, apart) {
  const tabs = await Promise.all(links.map(() => browser.blankTab()))
  site.held = sleep(1000)
  await Promise.all(links.map((link, at) => sleep(at * apart).then(() => follow(tabs[at], site, link))))

  const expectAll = async () => {
    for (const [at, tab] of tabs.entries()) {
      await expectListed(tab, earlier, links.map(it => it.title))
      await expectShown(tab, links[at])
    }
  }
  await expectAll()
  for (const tab of tabs) await tab.reload()
  await expectAll()
  for (const [at, tab] of tabs.entries()) await follow(tab, site, links[at])
  await expectAll()
}

// The stack-ups as they were saved while they all shared one key.
async function saveEarlier(browser, titles) {
  const entries = titles.map((title, id) => ({ id, sheet: { title } }))
  const shelf = JSON.stringify({ entries, next_id: titles.length, last_opened: 0 })
  const tab = await browser.blankTab()
  await tab.visit(site.address)
  await tab.run(it => localStorage.setItem("stet-account/:unsent/stack-ups", it), shelf)
}

for (const apart of [0, 600]) {
  await withBrowser(browser => openTogether(browser, [thin, thick], ["Implant test fixture"], apart))
  await withBrowser(async browser => {
    await saveEarlier(browser, ["First", "Second", "Third"])
    await openTogether(browser, [thick, thin], ["First", "Second", "Third"], apart)
  })
}
