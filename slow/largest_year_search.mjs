#!/usr/bin/env node
// Tries every order of the largest board that has twelve periods. It takes about a minute:
//     stet build && SITE=site/tmp/site slow/largest_year_search.mjs
import { checkLargestSearch, stop } from "../test/chromium.mjs"

await checkLargestSearch(12, 180).finally(stop)
