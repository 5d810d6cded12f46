// These run in the page. A tab's `run` sends them there with each script, so they can only use each
// other and `rate`.
import { rate } from "./measuring.mjs"

export function pause(ms) { return new Promise(done => setTimeout(done, ms)) }

// Waits for `look` to give something, and returns that.
export async function waitFor(what, look) {
  const deadline = performance.now() + 120_000
  while (!look()) {
    if (performance.now() > deadline) throw new Error(`The page never showed ${what}.`)
    await pause(50)
  }
  return look()
}

export function find(selector) { return waitFor(selector, () => document.querySelector(selector)) }

// Presses the button or the switch that has these words.
export async function press(words) {
  const controls = () => [...document.querySelectorAll("button:enabled, label")]
  const control = await waitFor(words, () => controls().find(it => it.textContent === words))
  control.click()
}

export async function startSong() {
  await press("Hear the choir")
  await find(".lyrics")
}

export function findSlider() { return find("input[type=range]") }

export async function slideTo(cents) {
  const slider = await findSlider()
  slider.value = cents
  slider.dispatchEvent(new Event("input", { bubbles: true }))
}

export async function grabSlider() {
  const slider = await findSlider()
  slider.dispatchEvent(new PointerEvent("pointerdown", { bubbles: true }))
}

// This returns once the voice has run out of breath.
export async function letGo() {
  const slider = await findSlider()
  slider.dispatchEvent(new PointerEvent("pointerup", { bubbles: true }))
  await find(".voice:not(.sounding)")
}

// The next audio context that the page opens will be the one that this returns. It's an offline
// one, so its clock stands still until it's recorded.
export function standInAudio(seconds, channels = 1) {
  const context = new OfflineAudioContext(channels, Math.ceil(seconds * rate), rate)

  // The page calls `resume` before each sound. An offline context's own fails until it's being
  // recorded, which the page would take for a refusal, and after that it would cut a step short.
  context.resume = async () => {}

  // The page closes a context that has refused, but an offline one has no `close`.
  context.close = async () => {}
  window.AudioContext = function () { return context }
  return context
}

// In place of a method such as a context's `resume`, this is how a browser refuses.
export async function refuse() { throw new DOMException("No", "NotAllowedError") }

// The page gets the time from `seconds()`, until the context's `currentTime` is deleted.
export function setClock(context, seconds) {
  Object.defineProperty(context, "currentTime", { get: seconds, configurable: true })
}

// Plays a stand-in context to its end. Each step is a second and a function, and the audio clock
// waits there for that function. Returns the channels added together, and the peak of any one.
export async function record(context, steps = []) {
  const carryOn = () => OfflineAudioContext.prototype.resume.call(context)
  const taken = steps.map(([second, step]) => context.suspend(second).then(step).then(carryOn))
  const [sound] = await Promise.all([context.startRendering(), ...taken])
  const samples = Array(sound.length).fill(0)
  let peak = 0
  for (let channel = 0; channel < sound.numberOfChannels; channel++) {
    sound.getChannelData(channel).forEach((sample, i) => {
      samples[i] += sample
      peak = Math.max(peak, Math.abs(sample))
    })
  }
  return { samples, peak }
}
