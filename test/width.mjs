#!/usr/bin/env node
// The page is never wider than its screen. Page tests skip each animation to its end, so these
// measure every frame in Chromium.
import assert from "node:assert/strict"
import { test } from "node:test"
import { withChromium } from "./support/chromium.mjs"

const spoon = "SEND THE BREAD MY HEART DEAR SPOON"

function measureEveryFrame() {
  const measure = () => {
    const width = Math.max(innerWidth, document.documentElement.scrollWidth)
    if (document.querySelector(".page")) window.widest = Math.max(window.widest ?? 0, width)
    requestAnimationFrame(measure)
  }
  requestAnimationFrame(measure)
}

function onScreen(width, height, device, work) {
  return withChromium(async open => {
    const tab = await open("/empty")
    await tab.resize(width, height, device)
    await tab.runOnEveryPage(measureEveryFrame)
    await tab.visit("/")
    await tab.waitFor("#calendar")
    await work(tab)
  })
}

// Waits for all that's landing, and then judges every frame since the page opened.
async function expectToFit(tab, width, moment) {
  await tab.waitFor(".tile")
  await tab.run(() => new Promise(requestAnimationFrame))
  await tab.until(() =>
    document.getAnimations().every(({ effect }) => effect.getTiming().iterations === Infinity))
  assert.equal(await tab.run(() => window.widest), width, `the page's width ${moment}`)
}

async function tapOut(tab, text) {
  const keys = await tab.texts(".keys button")
  for (const key of text) await tab.click(".keys button", keys.indexOf(key.trim()))
}

for (const width of [390, 320]) {
  test(`Her eyes only leaves a phone ${width} wide, with all its keys in view`, () =>
    onScreen(width, 800, { isPhone: true }, async tab => {
      await tab.click("[data-month=february]")
      await tapOut(tab, spoon)
      for (const moment of ["as the stamps land", "after a reload"]) {
        await expectToFit(tab, width, moment)
        assert.deepEqual(await tab.texts(".stamps .earned strong"), ["Delivered", "Her eyes only"])
        assert.equal(Math.round((await tab.box(".typewriter")).bottom), 800)
        await tab.visit("/")
      }

      await tab.visit("/?answer=february")
      await expectToFit(tab, width, "with the answer")
    }))
}
