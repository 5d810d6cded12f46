// These run in the page. A tab's `run` sends them there with each script, so they can only use each
// other and `rate`.

export function pause(ms) { return new Promise(done => setTimeout(done, ms)) }

export async function find(selector) {
  while (!document.querySelector(selector)) await pause(50)
  return document.querySelector(selector)
}

export async function startSong() {
  const start = await find(".primary")
  start.click()
  await find(".lyrics")
}
