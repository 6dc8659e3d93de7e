#!/usr/bin/env node
// Tries every order of the largest board that has one period.
import { stop } from "./chromium.mjs"
import { checkLargestSearch } from "./largest_board.mjs"

await checkLargestSearch(1, 60).finally(stop)
