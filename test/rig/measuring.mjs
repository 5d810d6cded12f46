// Measures the power and the notes in a recording.

// Every recording has this many samples a second.
export const rate = 24000

// The mean power between two times, in seconds.
export function power(samples, from, to) {
  const stretch = samples.slice(Math.round(from * rate), Math.round(to * rate))
  return stretch.reduce((sum, sample) => sum + sample ** 2, 0) / stretch.length
}

// The samples from `from` on, faded in and out.
function tapered(samples, from, seconds) {
  const start = Math.round(from * rate), length = Math.round(seconds * rate)
  return Float64Array.from({ length }, (_, i) => samples[start + i] * Math.sin(Math.PI * i / length) ** 2)
}

// The power at one frequency, by Goertzel's method.
function powerAt(stretch, hertz) {
  const turn = 2 * Math.cos(2 * Math.PI * hertz / rate)
  let last = 0, before = 0
  for (let i = 0; i < stretch.length; i++) {
    const next = stretch[i] + turn * last - before
    before = last
    last = next
  }
  return last ** 2 + before ** 2 - turn * last * before
}

// The power within half a semitone of a note, and how many cents sharp it is on average.
export const measure = (samples, from, note) => measureIn(tapered(samples, from, 1), note)

function measureIn(stretch, note) {
  const center = 440 * 2 ** ((note - 69) / 12)
  let power = 0, moment = 0
  for (let hertz = Math.ceil(center / 1.029); hertz <= center * 1.029; hertz++) {
    const share = powerAt(stretch, hertz)
    power += share
    moment += share * 1200 * Math.log2(hertz / center)
  }
  return { power, cents: moment / power }
}

export const names = ["C", "Db", "D", "Eb", "E", "F", "Gb", "G", "Ab", "A", "Bb", "B"]

// Each note's share of the power, from E2 up to `highest`, with its octaves added together.
export function shares(samples, from, highest, seconds = 1) {
  const powers = names.map(() => 0), stretch = tapered(samples, from, seconds)
  for (let note = 40; note <= highest; note++) {
    powers[note % 12] += measureIn(stretch, note).power
  }
  const total = powers.reduce((a, b) => a + b)
  return powers.map(power => power / total)
}

// The names of the notes that have over a twentieth of the power, from E2 up to C5.
export function notesHeard(samples, from) {
  const heard = shares(samples, from, 72)
  return names.filter((_, i) => heard[i] > 1 / 20).join(" ")
}

// The three notes that have the largest `shares`, as their names in alphabetical order.
export function loudestThree(heard) {
  return [...names.keys()].sort((a, b) => heard[b] - heard[a]).slice(0, 3).map(note => names[note]).sort()
}
