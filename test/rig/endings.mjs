// Records amens from the built page, and checks which notes can be heard in them.
import assert from "node:assert/strict"
import { record, setClock, standInAudio, startSong } from "./in_page.mjs"
import { loudestThree, names, notesHeard, shares } from "./measuring.mjs"

// For each climb, the concerts whose song with that many lifts opens in C, Db, D and so on.
const climbs = [
  { climb: 1, lifts: 1, concerts: [40, 11, 30, 9, 23, 26, 28, 5, 2, 12, 4, 81] },
  { climb: 2, lifts: 1, concerts: [107, 29, 20, 7, 15, 19, 1, 3, 17, 63, 65, 6] },
  { climb: 3, lifts: 1, concerts: [16, 22, 75, 25, 10, 87, 48, 119, 258, 24, 158, 280] },
  { climb: 4, lifts: 3, concerts: [38, 43, 73, 35, 47, 39, 22, 2, 32, 55, 28, 3] },
  { climb: 5, lifts: 3, concerts: [4, 54, 30, 72, 7, 34, 12, 142, 93, 10, 37, 21] },
  { climb: 6, lifts: 3, concerts: [16, 9, 49, 137, 5, 144, 31, 11, 50, 56, 61, 82] },
  { climb: 7, lifts: 5, concerts: [34, 27, 101, 12, 135, 57, 4, 95, 109, 39, 30, 11] },
  { climb: 8, lifts: 5, concerts: [1, 13, 21, 55, 24, 23, 47, 25, 3, 29, 81, 37] },
  { climb: 9, lifts: 5, concerts: [16, 44, 66, 112, 2, 98, 113, 26, 40, 33, 128, 379] },
  { climb: 10, lifts: 5, concerts: [396, 6, 60, 67, 139, 8, 28, 32, 5, 136, 202, 59] },
  { climb: 11, lifts: 5, concerts: [158, 152, 53, 50, 10, 51, 250, 127, 146, 90, 9, 224] },
]

export const endings = climbs.flatMap(({ climb, lifts, concerts }) =>
  concerts.map((concert, home) => ({ climb, lifts, concert, home })))

// Opens a concert at its song with this many lifts.
export const openSong = (openTab, { concert, lifts }) =>
  openTab(`/?concert=${concert}`, { number: concert, answers: Array(lifts - 1).fill(6000) })

// These are in seconds. The recording begins in the last chorus, whose echo carries into the amen.
const runUp = 1.5
const amenLength = 4.59

// The closing chord comes in at 1.53. Each chord is measured early and late, for a second.
const firstMoments = [0, 0.5]
const closingMoments = [1.6, 2.9]

// These are in semitones above the last key. Home would be IV's third after a climb of 3 and its
// root after 7, and the closing chord's fifth after 5 and its third after 8.
const firstChordAfter = climb => [3, 7].includes(climb) ? [8, 0, 3] : [5, 9, 0]
export const closingChordAfter = climb => ({ 5: [0, 4, 9], 8: [0, 2, 7] })[climb] ?? [0, 4, 7]

// This runs in the page. The audio clock is set back, so that the first `skipped` seconds of the
// song are over as the recording begins.
async function recordFrom(skipped, length) {
  const context = standInAudio(length)
  setClock(context, () => -skipped)
  const { setValueAtTime } = AudioParam.prototype
  for (const name of ["setValueAtTime", "setTargetAtTime"]) {
    const schedule = AudioParam.prototype[name]
    AudioParam.prototype[name] = function (value, time, ...rest) {
      if (time < 0) return setValueAtTime.call(this, value, 0)
      return schedule.call(this, value, time, ...rest)
    }
  }

  await startSong()
  return record(context)
}

async function recordAmen(openTab, ending) {
  const tab = await openSong(openTab, ending)

  // The lead-in, the call and the first chorus take 12.44 seconds, and each lift takes 8.16 more.
  return tab.run(recordFrom, 12.44 + 8.16 * ending.lifts - runUp, runUp + amenLength)
}

// Returns the largest share of the power that the home note had.
function check({ samples, peak }, { climb, lifts, concert, home }) {
  const song = `song ${lifts} of concert ${concert}, ${names[home]} + ${climb}`
  assert.ok(peak > 0.2 && peak < 1, `${song}: peaks at ${peak}`)

  function listen(moment) {
    const from = runUp + moment, where = `${song}, at ${moment} s`

    // This goes up to C7, to take in the sopranos and everyone's strongest overtones.
    const heard = shares(samples, from, 96)
    assert.ok(heard[home] < 1 / 50, `${where}: home has ${heard[home]} of the power`)
    assert.ok(!notesHeard(samples, from).split(" ").includes(names[home]), `${where}: home is heard`)
    return heard
  }

  const [first, closing] = [firstMoments.map(listen), closingMoments.map(listen)]
  const inLastKey = tones => tones.map(tone => (home + climb + tone) % 12)

  // On "ah" an overtone can be louder than the chord's third, so its notes only have to be there.
  for (const heard of first) {
    for (const note of inLastKey(firstChordAfter(climb))) {
      assert.ok(heard[note] > 1 / 25, `${song}: ${names[note]} is missing from the first chord`)
    }
  }

  const written = inLastKey(closingChordAfter(climb)).map(note => names[note])
  for (const heard of closing) assert.deepEqual(loudestThree(heard), written.toSorted(), song)
  return Math.max(...[...first, ...closing].map(heard => heard[home]))
}

export async function checkEndings(openTab, chosen) {
  let worst = 0
  for (const ending of chosen) {
    worst = Math.max(worst, check(await recordAmen(openTab, ending), ending))
  }
  console.log(`In ${chosen.length} endings, home had at most ${(100 * worst).toFixed(1)}%.`)
}
