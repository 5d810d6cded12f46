#!/usr/bin/env node
// The answer can't be heard in the closing chord. This tries every climb from C, and the two climbs
// that need a stand-in from A and Bb too. slow/every_closing.mjs tries them all.
import { checkEndings, endings } from "./endings.mjs"

await checkEndings(endings.filter(({ climb, home }) =>
  home === 0 || ([5, 8].includes(climb) && [9, 10].includes(home))))
