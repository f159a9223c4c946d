#!/usr/bin/env node
// Listens to the built page through its real speaker. speaker/save.json is a band on Panorama night,
// and speaker/strokes.json is what it plays there, which rules/game.tests keeps true.
import assert from "node:assert/strict"
import { readFileSync } from "node:fs"
import { after, test } from "node:test"
import { startBrowser } from "./support/browser.mjs"

const read = (name) => readFileSync(new URL(`speaker/${name}`, import.meta.url), "utf8")
const save = JSON.stringify(read("save.json"))
const script = `localStorage.setItem("panyard", ${save}); ${read("microphone.js")}`
const { tempo, passes } = JSON.parse(read("strokes.json"))
const stepSeconds = 60 / tempo / 4
const silence = 0.001

// Each kind of pan has its own recording, which is known by its pitch, and so has the iron.
const homes = { tenor: 74, seconds: 68, guitar: 60, bass: 45, iron: 94 }
const fullGains = { tenor: 0.45, seconds: 0.324, guitar: 0.27, bass: 0.558 }

const judged = passes.flatMap((strokes, pass) =>
  strokes.map(([voice, step, pitch, cents, lateMs, force]) => ({
    time: (32 * pass + step) * stepSeconds + lateMs / 1000,
    home: homes[voice],
    cents: 100 * pitch + cents,
    gain: (fullGains[voice] * force) / 100,
  })))

const isSame = (one, other) =>
  one.home === other.home
  && Math.abs(one.cents - other.cents) < 0.5
  && Math.abs(one.time - other.time) < 0.0005
  && Math.abs(one.gain - other.gain) < 0.001

const browser = await startBrowser(process.env.SITE)
after(() => browser.close())

function listen(title, steps) {
  test(title, async (context) => {
    const tab = await browser.open({ script })
    context.after(() => tab.close())
    await steps(tab)
  })
}

async function peak(tab, from) {
  await tab.endRecording()
  return tab.run((from) => microphone.peak(from), from)
}

listen("Panorama sounds each stroke that's judged, and only the iron besides", async (tab) => {
  await tab.click("Take the stage")
  await tab.wait(35)
  const result = await tab.run(() => document.querySelector(".result h2").textContent)
  assert.equal(result, "5th place, with 43.1")
  assert(await tab.run(() => microphone.isAwake()), "the sound is still suspended")

  const sounds = await tab.run(() => microphone.sounds())
  assert.deepEqual(sounds.filter((sound) => sound.notice <= 0), [], "these came too late to play")

  // The iron strikes three of each beat's four steps, beginning with the very first.
  const iron = sounds.filter((sound) => sound.home === homes.iron)
  const zero = iron[0].time
  const steps = Array.from({ length: 32 * passes.length }, (_, step) => step)
  assert.deepEqual(
    iron.map((sound) => Math.round(((sound.time - zero) / stepSeconds) * 100)),
    steps.filter((step) => step % 4 !== 1).map((step) => 100 * step),
  )

  const pans = sounds.filter((sound) => sound.home !== homes.iron)
  const unmatched = pans.map((sound) => ({ ...sound, time: sound.time - zero }))
  for (const stroke of judged) {
    const at = unmatched.findIndex((sound) => isSame(sound, stroke))
    assert(at >= 0, `this was judged but not sounded: ${JSON.stringify(stroke)}`)
    unmatched.splice(at, 1)
  }

  assert.deepEqual(unmatched, [], "these were sounded but not judged")

  // What reaches the loudspeakers has each of those pitches in it, and doesn't clip.
  assert((await peak(tab, 0)) < 1, "the band clips")
  const strengths = await tab.run(
    (strokes, zero) => strokes.map(({ time, cents }) => microphone.strengthAt(zero + time, cents)),
    judged,
    zero,
  )

  assert.deepEqual(judged.filter((_, at) => strengths[at] < silence), [], "these can't be heard")
})

listen("a page that stalls doesn't then sound all that it missed at once", async (tab) => {
  await tab.click("Take the stage")
  await tab.run(() => microphone.holdPage(15))
  await tab.wait(50)
  const sounds = await tab.run(() => microphone.sounds())
  assert.equal(sounds.filter((sound) => sound.notice <= 0).length, 0)
})

listen("the iron is silent in a solo", async (tab) => {
  await tab.click("Boysie, intro")
  const sounds = await tab.run(() => microphone.sounds())
  assert.deepEqual(new Set(sounds.map((sound) => sound.home)), new Set([homes.bass]))
})

listen("Stop silences the strokes that were already sent", async (tab) => {
  await tab.click("Hear the band")
  const stopped = await tab.run(() => microphone.now())
  await tab.click("Stop")

  // The echo takes 1.2 seconds to die away.
  assert((await peak(tab, stopped + 1.5)) < silence)
  assert((await tab.run((to) => microphone.peak(0, to), stopped)) > 0.1)
})

for (const [presses, isHeard] of [
  [["Mute", "Hear the band"], false],
  [["Hear the band", "Mute"], false],
  [["Mute", "Hear the band", "Mute"], true],
]) {
  listen(`${presses.join(", then ")} ends ${isHeard ? "in music" : "in silence"}`, async (tab) => {
    for (const label of presses) await tab.click(label)
    const loudest = await peak(tab, await tab.run(() => microphone.now()))
    assert(isHeard ? loudest > 0.1 : loudest < silence, `the peak is ${loudest}`)
  })
}
