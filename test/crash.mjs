#!/usr/bin/env node
// What a player does just after a crash. A browser that's killed loses its latest writes to
// localStorage, and Stet puts them back from IndexedDB a moment after the page opens. Page tests
// can't act inside that moment, so these hold it open in Chromium.
import assert from "node:assert/strict"
import { test } from "node:test"
import { setTimeout as sleep } from "node:timers/promises"
import { withChromium } from "./support/chromium.mjs"

const message = "SEND THE BREAD MY HEART DEAR HEART"

async function openMonth(tab, month) {
  // A postmark covers some of the months as it lands.
  await tab.until(() => !document.querySelector(".postmark")?.getAnimations().length)
  await tab.click(`[data-month=${month}]`)
}

async function write(tab, month, text) {
  await openMonth(tab, month)
  await tab.click("[data-tile='1']")
  await tab.type(text)
}

async function lettersOf(tab, month) {
  await openMonth(tab, month)
  return (await tab.texts(".letter")).join("")
}

async function addWord(tab, word) {
  if (!(await tab.click("#new-word"))) return
  await tab.type(word)
  await tab.click(".my-words form button")
}

// Keeps each database that holds anything busy, so that nothing can read it until `isFree`.
async function holdDatabases() {
  const resultOf = request => new Promise(done => (request.onsuccess = () => done(request.result)))
  for (const { name } of await indexedDB.databases()) {
    const database = await resultOf(indexedDB.open(name))
    for (const storeName of database.objectStoreNames) {
      const store = database.transaction(storeName, "readwrite").objectStore(storeName)
      const spin = () => window.isFree || (store.count().onsuccess = spin)
      if ((await resultOf(store.count())) > 0) spin()
    }
  }
}

// Plays the last minute, loses it, and runs `tooSoon` on the reopened page before it's back.
function crash({ july, address = "/" }, tooSoon) {
  return withChromium(async open => {
    const first = await open("/")
    await first.waitFor("#calendar")
    if (july) await write(first, "july", july)
    await sleep(1000)
    const onDisk = await first.run(() => ({ ...localStorage }))

    await write(first, "february", message)
    await addWord(first, "ZELDA")
    await write(first, "may", "DEAR FRIEND")
    await sleep(2000)
    await first.visit("/empty")
    await first.run(onDisk => {
      localStorage.clear()
      Object.assign(localStorage, onDisk)
    }, onDisk)

    await first.run(holdDatabases)
    const tab = await open(address)
    await sleep(1000)
    await tooSoon(tab)
    await first.run(() => (window.isFree = true))
    await sleep(1000)
    await expectAllBack(tab, july)
    await tab.visit("/")
    await expectAllBack(tab, july)
  })
}

async function expectAllBack(tab, july) {
  await tab.waitFor("#calendar")
  assert.deepEqual(await tab.texts(".tally"), ["3 of 36 stamps"])
  assert.deepEqual(await tab.texts(".own-word"), ["ZELDA"])
  assert.equal(await lettersOf(tab, "february"), message.replaceAll(" ", ""))
  assert.deepEqual(await tab.texts(".kept-message .text"), [message])
  assert.equal(await lettersOf(tab, "july"), july)
  assert.equal(await lettersOf(tab, "may"), "DEARFRIEND")
}

test("a key just after a crash loses nothing", () => crash({ july: "" }, tab => tab.type("s")))

test("nor does adding a word, where an earlier visit had saved something", () =>
  crash({ july: "TEA" }, tab => addWord(tab, "BLAKE")))

// Whatever is saved in that moment would stand in place of what's coming back.
async function useEverything(tab) {
  const expectNoSave = async step =>
    assert.deepEqual(await tab.run(() => Object.keys(localStorage)), [], `saved by ${step}`)
  await expectNoSave("opening the page")

  // This is tall enough for the whole page, and narrow enough to have the keys.
  await tab.resize(700, 2400)
  await tab.click("a[href='?']")
  await sleep(500)
  for (const key of ["s", " ", "Backspace", "Delete"]) {
    await tab.press(key)
    await expectNoSave(`the key "${key}"`)
  }

  await tab.paste("dear")
  await expectNoSave("a paste")
  for (let index = 0; await tab.click("button, input, [role=tab], .tile", index); index++) {
    await tab.type("zz\r")
    await tab.press("Escape")
    await expectNoSave(`control ${index}, or typing after it`)
  }
}

for (const address of ["/", "/?answer=may"]) {
  test(`no key, paste or control saves anything until the work is back, from ${address}`, () =>
    crash({ july: "", address }, useEverything))
}
