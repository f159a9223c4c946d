#!/usr/bin/env node
// Kills the browser in the middle of a season, as a crash or a phone that's short of memory would.
import assert from "node:assert/strict"
import { after, test } from "node:test"
import { startBrowser } from "./support/browser.mjs"

const browser = await startBrowser(process.env.SITE)
after(() => browser.close())

const season = (tab) =>
  tab.run(() => ["hgroup p", "aside h2"].map((css) => document.querySelector(css)?.textContent))

test("a season outlasts a browser that's killed", async () => {
  const tab = await browser.open({ isReal: true })
  for (let evening = 0; evening < 7; evening++) {
    await tab.click("Suggest lessons")
    await tab.click("Start the evening")
  }

  await tab.wait(3)
  const played = await season(tab)
  assert.equal(played[1], "Evening 8 of 12")

  // What a crash took is put back a moment after the page opens.
  await browser.killAndRestart()
  const reopened = await browser.open({ isReal: true })
  for (let tries = 0; tries < 10 && (await season(reopened))[1] !== played[1]; tries++) {
    await reopened.wait(1)
  }

  assert.deepEqual(await season(reopened), played)
})
