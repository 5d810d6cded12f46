#!/usr/bin/env node
// Records the amen after every climb from every key, which takes a few minutes:
//     stet build && SITE=site/tmp/site slow/every_closing.mjs
import { checkEndings, endings } from "../test/endings.mjs"

await checkEndings(endings)
