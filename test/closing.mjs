#!/usr/bin/env node
// The answer can't be heard in the amen. This tries every climb from C, the closing chord's two
// stand-ins from A and Bb too, and two songs that once gave home away. slow/every_closing.mjs tries
// every climb from every key.
import { withBrowser } from "./rig/browser.mjs"
import { checkEndings, endings } from "./rig/endings.mjs"

const chosen = endings.filter(({ climb, concert, home }) =>
  home === 0 || ([5, 8].includes(climb) && [9, 10].includes(home)) || [93, 135].includes(concert))

await withBrowser(openTab => checkEndings(openTab, chosen))
