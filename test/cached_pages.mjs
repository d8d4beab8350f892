#!/usr/bin/env node
// Back and Forward, when the browser returns to a page as it was left. Page tests always load it
// again, so this drives the built site.
import assert from "node:assert/strict"
import { writeFileSync } from "node:fs"
import { chromium, withTab } from "./support/chromium.mjs"

if (!chromium) {
  writeFileSync(process.env.SKIP_FILE, "it needs Chromium")
  process.exit()
}

const texts = selector =>
  `[...document.querySelectorAll("${selector}")].map(it => it.textContent).join("|")`

// Takes a step that leads to another page, and says whether that one has been seen before.
async function arrive(tab, step) {
  await tab.run("window.hasBeenLeft = true; addEventListener('pageshow', () => hasBeenLeft = false)")
  await step()
  await tab.until("!window.hasBeenLeft && document.querySelector('main')")
  await tab.run("window.hasSettled = false; requestAnimationFrame(() => hasSettled = true)")
  await tab.until("hasSettled")
  return tab.run("'hasBeenLeft' in window")
}

const visit = (tab, address) => arrive(tab, () => tab.visit(address))

async function go(tab, pages) {
  const wasLeft = await arrive(tab, () => tab.run(`setTimeout(() => history.go(${pages}))`))
  assert(wasLeft, "the page was loaded again, so this has tested nothing")
}

async function click(tab, label) {
  const button = `[...document.querySelectorAll("button")].find(it => it.innerText.includes("${label}"))`
  await tab.until(button)
  await tab.run(`${button}.click()`)
}

async function sew(tab, ...words) {
  for (const word of words) {
    await tab.until("!document.querySelector('dialog')")
    await tab.run("document.querySelector('main').focus()")
    const turns = await tab.run(texts(".turns"))
    for (const key of [...word, "Enter"]) await tab.press(key)
    await tab.until(`${texts(".turns")} != "${turns}"`)
  }
}

async function start(tab) {
  await visit(tab, "/?quilt=7")
  await click(tab, "A friend")
  await click(tab, "Play")
}

async function playOn(tab, ...words) {
  await visit(tab, "/")
  await click(tab, "Resume")
  await sew(tab, ...words)
}

await withTab(async tab => {
  await start(tab)
  await sew(tab, "bee")
  await playOn(tab, "row", "beer")
  await go(tab, -1)
  assert.equal(await tab.run(texts("dialog h2, .steps strong")), "9|5|Paused")
})

await withTab(async tab => {
  await start(tab)
  await sew(tab, "taken")
  await playOn(tab, "tell", "gum")
  await go(tab, -1)
  assert.equal(await tab.run(texts("dialog h2, .start")), "Play")
})
