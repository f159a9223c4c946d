#!/usr/bin/env node
// Listens to the built page through its real speaker. speaker/save.json is a band on Panorama night,
// and speaker/strokes.json is what it plays there, which rules/game.tests keeps true.
import assert from "node:assert/strict"
import { readFileSync } from "node:fs"
import { after, test } from "node:test"
import { startBrowser } from "./support/browser.mjs"

const read = (name) => readFileSync(new URL(`speaker/${name}`, import.meta.url), "utf8")
const save = JSON.stringify(read("save.json"))
const script = `localStorage.setItem("panyard", ${save}); ${read("microphone.js")}`
const { tempo, passes } = JSON.parse(read("strokes.json"))
const stepSeconds = 60 / tempo / 4
const phrases = ["intro", "verse", "chorus", "jam"]
const silence = 0.001

// Each kind of pan has its own recording, which is known by its pitch, and so has the iron.
const homes = { tenor: 74, seconds: 68, guitar: 60, bass: 45, iron: 94 }
const fullGains = { tenor: 0.45, seconds: 0.324, guitar: 0.27, bass: 0.558 }

const judgedFrom = (starts) => passes.flatMap((strokes, pass) =>
  strokes.map(([voice, step, pitch, cents, lateMs, force]) => ({
    time: starts[pass] + step * stepSeconds + lateMs / 1000,
    home: homes[voice],
    cents: 100 * pitch + cents,
    gain: (fullGains[voice] * force) / 100,
  })))

const stepsFromFirst = (times) =>
  times.map((time) => Math.round(((time - times[0]) / stepSeconds) * 100) / 100)

const isSame = (one, other) =>
  one.home === other.home
  && Math.abs(one.cents - other.cents) < 0.5
  && Math.abs(one.time - other.time) < 0.0005
  && Math.abs(one.gain - other.gain) < 0.001

const browser = await startBrowser(process.env.SITE)
after(() => browser.close())

function listen(title, steps) {
  test(title, async (context) => {
    const tab = await browser.open({ script })
    context.after(() => tab.close())

    // Nobody is looking, and painting the picture would take most of the time.
    await tab.run(() => { document.body.style.display = "none" })
    await steps(tab)
  })
}

async function peak(tab, from) {
  await tab.endRecording()
  return tab.run((from) => microphone.peak(from), from)
}

// Checks that every pass was sounded whole and in time, and gives the time at which each began.
async function hearPanorama(tab) {
  const result = await tab.run(() => document.querySelector(".result h2")?.textContent)
  assert.equal(result, "5th place, with 43.1")

  const sounds = await tab.run(() => microphone.sounds())
  assert.deepEqual(sounds.filter((sound) => sound.notice <= 0), [], "these came too late to play")

  // The iron strikes three of each beat's four steps, beginning with the very first.
  const iron = sounds.filter((sound) => sound.home === homes.iron)
  const steps = Array.from({ length: 32 }, (_, step) => step).filter((step) => step % 4 !== 1)
  assert.equal(iron.length, passes.length * steps.length)
  const starts = passes.map((_, pass) => {
    const times = iron.slice(pass * steps.length, (pass + 1) * steps.length).map(({ time }) => time)
    assert.deepEqual(stepsFromFirst(times), steps)
    return times[0]
  })

  const unmatched = sounds.filter((sound) => sound.home !== homes.iron)
  for (const stroke of judgedFrom(starts)) {
    const at = unmatched.findIndex((sound) => isSame(sound, stroke))
    assert(at >= 0, `this was judged but not sounded: ${JSON.stringify(stroke)}`)
    unmatched.splice(at, 1)
  }

  assert.deepEqual(unmatched, [], "these were sounded but not judged")
  return starts
}

listen("Panorama sounds each stroke that's judged, and only the iron besides", async (tab) => {
  await tab.click("Take the stage")
  await tab.wait(35)
  assert(await tab.run(() => microphone.isAwake()), "the sound is still suspended")
  const starts = await hearPanorama(tab)
  assert.deepEqual(stepsFromFirst(starts), passes.map((_, pass) => 32 * pass))
  const ended = await tab.run(() => microphone.captions().at(-1).time)
  assert.equal(Math.round((ended - starts[0]) / stepSeconds), 32 * passes.length)

  // What reaches the loudspeakers has each of those pitches in it, and doesn't clip.
  assert((await peak(tab, 0)) < 1, "the band clips")
  const judged = judgedFrom(starts)
  const strengths = await tab.run(
    (strokes) => strokes.map(({ time, cents }) => microphone.strengthAt(time, cents)),
    judged,
  )

  assert.deepEqual(judged.filter((_, at) => strengths[at] < silence), [], "these can't be heard")
})

// The page and the sound each have a clock, and either can be held up without the other.
const troubles = {
  "the page stalls": () => microphone.holdPage(15),
  "the device is too slow to draw every step": () => microphone.slowPage(0.3),
  "a call interrupts the sound": () => microphone.holdSound(15),
  "the tab is frozen": () => { microphone.holdPage(15); microphone.holdSound(15) },
}

for (const [name, trouble] of Object.entries(troubles)) {
  for (const seconds of [1, 14, 27]) {
    listen(`Panorama is heard whole, and seen as it's heard, if ${name} at ${seconds}s`, async (tab) => {
      await tab.click("Take the stage")
      await tab.wait(seconds)
      await tab.run(trouble)
      await tab.wait(90)
      const starts = await hearPanorama(tab)
      const ends = starts.map((start) => start + 32 * stepSeconds)
      assert(starts.slice(1).every((start, at) => start > ends[at] - 0.001), "passes overlap")

      // Each phrase is played twice, and has to be named while it's sounding.
      const captions = await tab.run(() => microphone.captions())
      assert(captions.pop().time > ends.at(-1) - 0.001, "the result came before the music ended")
      for (const { text, time } of captions) {
        const first = 2 * phrases.findIndex((phrase) => text.endsWith(phrase))
        const next = starts[first + 2] ?? ends.at(-1)
        assert(starts[first] - stepSeconds < time && time < next, `"${text}" came at ${time}s`)
      }
    })
  }
}

listen("if the sound never starts, the game goes on and leaves nothing to sound later", async (tab) => {
  await tab.run(() => microphone.holdSound(60))
  await tab.click("Take the stage")
  await tab.wait(35)
  assert(await tab.run(() => document.querySelector(".result") !== null))
  assert((await peak(tab, 1.5)) < silence)
})

listen("the iron is silent in a solo", async (tab) => {
  await tab.click("Boysie, intro")
  const sounds = await tab.run(() => microphone.sounds())
  assert.deepEqual(new Set(sounds.map((sound) => sound.home)), new Set([homes.bass]))
})

listen("Stop silences the strokes that were already sent", async (tab) => {
  await tab.click("Hear the band")
  const stopped = await tab.run(() => microphone.now())
  await tab.click("Stop")

  // The echo takes 1.2 seconds to die away.
  assert((await peak(tab, stopped + 1.5)) < silence)
  assert((await tab.run((to) => microphone.peak(0, to), stopped)) > 0.1)
})

for (const [presses, isHeard] of [
  [["Mute", "Hear the band"], false],
  [["Hear the band", "Mute"], false],
  [["Mute", "Hear the band", "Mute"], true],
]) {
  listen(`${presses.join(", then ")} ends ${isHeard ? "in music" : "in silence"}`, async (tab) => {
    for (const label of presses) await tab.click(label)
    const loudest = await peak(tab, await tab.run(() => microphone.now()))
    assert(isHeard ? loudest > 0.1 : loudest < silence, `the peak is ${loudest}`)
  })
}
