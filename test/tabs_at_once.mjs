#!/usr/bin/env node
// In each round, three tabs take a random step at the same moment. Every step has to count: each tab
// shows what its own step led to, and every menu lists what a plain set of titles says, once each.
import assert from "node:assert/strict"
import { serve, withBrowser } from "./support/browser.mjs"
import { expectListed, fitting, follow } from "./support/links.mjs"

const site = await serve()
const saved = new Set()

async function followLink(seat, title) {
  await follow(seat.tab, site, fitting(title))
  saved.add(seat.title = title)
}

const links = {
  async ownLink(seat, round) {
    await followLink(seat, `Link ${round}${seat.name}`)
    seat.isAlone = true
  },
  async sameLink(seat, round) {
    await followLink(seat, `Link ${round}`)
    seat.isAlone = false
  },
}

// These are for a stack-up that no other tab changes, since the later of two such changes wins.
const changes = {
  async retitle(seat, round) {
    saved.delete(seat.title)
    saved.add(seat.title = `Typed ${round}${seat.name}`)
    await seat.tab.type("Title", seat.title)
  },
  async duplicate(seat) {
    await seat.tab.choose("Duplicate this one")
    saved.add(seat.title += ", copy")
  },
  async remove(seat) {
    await seat.tab.choose("Delete this one…")
    await seat.tab.click("dialog button", "Delete")
    saved.delete(seat.title)
    Object.assign(seat, { title: null, isAlone: false })
  },
}

let seed = 1
function pick(steps) {
  seed = seed * 48271 % 2147483647
  return Object.values(steps)[seed % Object.keys(steps).length]
}

await withBrowser(async browser => {
  const seats = []
  for (const name of "abc") seats.push({ name, tab: await browser.blankTab(), isAlone: false })
  for (let round = 1; round <= 20; round++) {
    const steps = seats.map(seat => pick(seat.isAlone ? { ...links, ...changes } : links))
    console.log(`round ${round}: ${steps.map(it => it.name).join(", ")}`)
    await Promise.all(seats.map((seat, at) => steps[at](seat, round)))
    await Promise.all(seats.map(async ({ tab, title }) => {
      await expectListed(tab, ["Implant test fixture"], [...saved])
      if (title !== null) assert.equal(await tab.value("Title"), title)
    }))
  }
})
