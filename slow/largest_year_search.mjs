#!/usr/bin/env node
// Tries every order of the largest board that has twelve periods. It takes about a minute:
//     stet build && SITE=site/tmp/site slow/largest_year_search.mjs
import { stop } from "../test/chromium.mjs"
import { checkLargestSearch } from "../test/largest_board.mjs"

await checkLargestSearch(12, 180).finally(stop)
