#!/usr/bin/env node
// Tries every order of the largest board that has one period.
import { checkLargestSearch, stop } from "./chromium.mjs"

await checkLargestSearch(1, 60).finally(stop)
