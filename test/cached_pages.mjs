#!/usr/bin/env node
// Back and Forward, when the browser returns to a page as it was left. Page tests always load it
// again, so this drives the built site.
import assert from "node:assert/strict"
import { writeFileSync } from "node:fs"
import { chromium, withTab } from "./support/chromium.mjs"

if (!chromium) {
  writeFileSync(process.env.SKIP_FILE, "it needs Chromium")
  process.exit()
}

const texts = selector =>
  `[...document.querySelectorAll("${selector}")].map(it => it.textContent).join("|")`

// Takes a step that leads to another page, and says whether that one has been seen before.
async function arrive(tab, step) {
  await tab.run("window.hasBeenLeft = true; addEventListener('pageshow', () => hasBeenLeft = false)")
  await step()
  await tab.until("!window.hasBeenLeft && document.querySelector('main')")
  await tab.run("window.hasSettled = false; requestAnimationFrame(() => hasSettled = true)")
  await tab.until("hasSettled")
  return tab.run("'hasBeenLeft' in window")
}

const visit = (tab, address) => arrive(tab, () => tab.visit(address))

async function go(tab, pages) {
  const wasLeft = await arrive(tab, () => tab.run(`setTimeout(() => history.go(${pages}))`))
  assert(wasLeft, "the page was loaded again, so this has tested nothing")
}

async function click(tab, label) {
  const button = `[...document.querySelectorAll("button")].find(it => it.innerText.includes("${label}"))`
  await tab.until(button)
  await tab.run(`${button}.click()`)
}

async function type(tab, ...keys) {
  await tab.until("document.querySelector('.turns') && !document.querySelector('dialog')")
  await tab.run("document.querySelector('main').focus()")
  for (const key of keys) await tab.press(key)
}

async function sew(tab, ...words) {
  for (const word of words) {
    await type(tab, ...word)
    const turns = await tab.run(texts(".turns"))
    await tab.press("Enter")
    await tab.until(`${texts(".turns")} != "${turns}"`)
  }
}

async function start(tab, address = "/?quilt=7") {
  await visit(tab, address)
  if (await tab.run(texts("dialog h2"))) await click(tab, "Leave this game")
  await click(tab, "A friend")
  await click(tab, "Play")
}

async function playOn(tab, ...words) {
  await visit(tab, "/")
  await click(tab, "Resume")
  await sew(tab, ...words)
}

async function backShowsTheWordsThatWereSewnSince(tab) {
  await start(tab)
  await sew(tab, "bee")
  await playOn(tab, "row", "beer")
  await go(tab, -1)
  assert.equal(await tab.run(texts("dialog h2, .steps strong")), "9|5|Paused")
}

async function backShowsTheFirstScreenIfTheGameWasWonSince(tab) {
  await start(tab)
  await sew(tab, "taken")
  await playOn(tab, "tell", "gum")
  await go(tab, -1)
  assert.equal(await tab.run(texts("dialog h2, .start")), "Play")
}

// All that a person sees, apart from the game that the first screen's computer is playing.
const screen = `JSON.stringify([
  document.querySelector(".menu, main:not(.demo)").innerText,
  document.activeElement.textContent,
  [...document.querySelectorAll("[aria-pressed]")].map(it => it.ariaPressed),
  document.querySelector("main:not(.demo) .board")?.innerHTML,
])`

// Each of these begins on quilt 7, with a game that has had no turns.
const waysToBeLeft = {
  "on the first screen": async tab => {
    await type(tab, "Escape")
    await click(tab, "Leave this game")
  },
  "with half a word": tab => type(tab, ..."ta"),
  "with the needle running": tab => type(tab, ..."bee", "Enter"),
  "with its game won": tab => sew(tab, "taken", "tell", "gum"),
}

// Each of these opens one more page.
const sequels = {
  "nothing": tab => visit(tab, "/?quilt=82"),
  "another game on its quilt": async tab => {
    await start(tab, "/?quilt=7&again")

    // This pauses, or the next turn's clock could start on a slow machine. The page would then save
    // its time once more as it went, which can be after the one that Back returns to has read it.
    await type(tab, ..."her", "Enter", "Escape")
  },
  "a game on another quilt": tab => start(tab, "/?quilt=82"),
  "a game that's left, and another rival": async tab => {
    await start(tab, "/")
    await type(tab, "Escape")
    await click(tab, "Leave this game")
    await click(tab, "Master")
  },
}

async function expectWhatReloadingShows(tab, title) {
  const shown = await tab.run(screen)
  await arrive(tab, () => tab.send("Page.reload"))
  assert.equal(shown, await tab.run(screen), title)
}

async function backAndForwardShowWhatReloadingDoes(tab, way) {
  for (const [sequel, follow] of Object.entries(sequels)) {
    await start(tab)
    await waysToBeLeft[way](tab)
    await follow(tab)
    await go(tab, -1)
    await expectWhatReloadingShows(tab, `Back to a page ${way}, after ${sequel}`)
    await go(tab, 1)
    await expectWhatReloadingShows(tab, `Forward from a page ${way}, after ${sequel}`)
  }
}

// Each case has a browser of its own.
await Promise.all([
  backShowsTheWordsThatWereSewnSince,
  backShowsTheFirstScreenIfTheGameWasWonSince,
  ...Object.keys(waysToBeLeft).map(way => tab => backAndForwardShowWhatReloadingDoes(tab, way)),
].map(withTab))
