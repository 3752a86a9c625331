#!/usr/bin/env node
// The page is never wider than its screen. Page tests skip each animation to its end, so these
// measure every frame in Chromium.
import assert from "node:assert/strict"
import { test } from "node:test"
import { withChromium } from "./support/chromium.mjs"

const spoon = "SEND THE BREAD MY HEART DEAR SPOON"

function measureEveryFrame() {
  const measure = () => {
    const width = Math.max(innerWidth, document.documentElement.scrollWidth)
    if (document.querySelector(".page")) window.widest = Math.max(window.widest ?? 0, width)
    requestAnimationFrame(measure)
  }
  requestAnimationFrame(measure)
}

function onScreen(width, height, device, work) {
  return withChromium(async open => {
    const tab = await open("/empty")
    await tab.resize(width, height, device)
    await tab.runOnEveryPage(measureEveryFrame)
    await tab.visit("/")
    await tab.waitFor("#calendar")
    await work(tab)
  })
}

// Waits for all that's landing, and then judges every frame since the page opened.
async function expectToFit(tab, width, moment) {
  await tab.waitFor(".tile")
  await tab.run(() => new Promise(requestAnimationFrame))
  await tab.until(() =>
    document.getAnimations().every(({ effect }) => effect.getTiming().iterations === Infinity))
  assert.equal(await tab.run(() => window.widest), width, `the page's width ${moment}`)

  // Cutting off what doesn't fit is no way to pass, once it has come to rest.
  const spill = await tab.run(() => {
    const page = document.querySelector(".page")
    return page.scrollWidth - page.clientWidth
  })
  assert.equal(spill, 0, `what spills out of the page ${moment}`)
}

async function tapOut(tab, text) {
  const keys = await tab.texts(".keys button")
  for (const key of text) await tab.click(".keys button", keys.indexOf(key.trim()))
}

for (const width of [390, 320]) {
  test(`Her eyes only leaves a phone ${width} wide, with all its keys in view`, () =>
    onScreen(width, 800, { isPhone: true }, async tab => {
      await tab.click("[data-month=february]")
      await tapOut(tab, spoon)
      for (const moment of ["as the stamps land", "after a reload"]) {
        await expectToFit(tab, width, moment)
        assert.deepEqual(await tab.texts(".stamps .earned strong"), ["Delivered", "Her eyes only"])
        assert.equal(Math.round((await tab.box(".typewriter")).bottom), 800)
        await tab.visit("/")
      }

      await tab.visit("/?answer=february")
      await expectToFit(tab, width, "with the answer")
    }))
}

// Each step shows another part of the page, or sets something moving.
const tour = {
  "with the longest month's name": tab => tab.click("[data-month=september]"),
  "with Ideas open": async tab => {
    await tab.click("footer button")
    await tab.waitFor(".idea")
  },
  "with the lever pulled": tab => tab.click(".machine"),
  "with the longest word of my own": async tab => {
    await tab.click("#new-word")
    await tab.type("W".repeat(12) + "\r")
    await tab.waitFor(".own-word")
  },
  "with a month of nonsense": async tab => {
    await tab.click("[data-tile='1']")
    await tab.paste("W".repeat(29))
    await tab.waitFor(".ruled-out")
  },
  "as all three stamps land": async tab => {
    await tab.click("[data-month=february]")
    await tab.paste("SEND THE BREAD MY HEART DEAR HEART")
    await tab.waitFor(".kept-message")
  },
  "with How to play": async tab => {
    await tab.click("button.help")
    await tab.waitFor("dialog")
  },
  "with an answer": tab => tab.visit("/?answer=september"),
}

// The screen is tall enough for the whole page, so that no control is under the keys.
for (const [width, isPhone] of [[320, true], [360, true], [568, true], [844, true], [390, false]]) {
  test(`no part of the page is ever wider than a ${isPhone ? "phone" : "window"} of ${width}`, () =>
    onScreen(width, 1600, { isPhone }, async tab => {
      for (const [moment, step] of Object.entries(tour)) {
        await step(tab)
        await expectToFit(tab, width, moment)
      }
    }))
}
