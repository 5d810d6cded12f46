#!/usr/bin/env node
// Records the held chord after every climb from every key, which takes a few minutes:
//     stet build && SITE=site/tmp/site slow/every_held_chord.mjs
import { withBrowser } from "../test/rig/browser.mjs"
import { endings } from "../test/rig/endings.mjs"
import { checkHeldChords } from "../test/rig/questions.mjs"

await withBrowser(openTab => checkHeldChords(openTab, endings))
