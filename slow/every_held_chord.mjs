#!/usr/bin/env node
// Records the held chord after every climb from every key, which takes a few minutes:
//     stet build && SITE=site/tmp/site slow/every_held_chord.mjs
import { endings } from "../test/endings.mjs"
import { checkHeldChords } from "../test/questions.mjs"
import { withBrowser } from "../test/recording.mjs"

await withBrowser(runInTab => checkHeldChords(runInTab, endings))
