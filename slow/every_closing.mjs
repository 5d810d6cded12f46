#!/usr/bin/env node
// Records the amen after every climb from every key, which takes a few minutes:
//     stet build && SITE=site/tmp/site slow/every_closing.mjs
import { withBrowser } from "../test/rig/browser.mjs"
import { checkEndings, endings } from "../test/rig/endings.mjs"

await withBrowser(openTab => checkEndings(openTab, endings))
