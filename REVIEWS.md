# Reviews

## 2027-01-09, of ea4fa0c

One bug was found, in how some names are shown. No amount was wrong, and no saved work was lost.

### What was tried

All of it was on the built page, in Chromium.

- About 700 generated boards, against a separate model in exact fractions. They had up to 8
  departments, 12 teams and 12 periods, with ties, zeros, single cents and the largest amounts. The
  charges, refused files, misplaced amounts, Trace's totals, both CSV files and *Largest first* all
  agreed. So did the rank and the closest order, which were compared for up to six departments.
- Odd names and amounts, saved and opened again, and files that were empty, doubled or cut short.
- The mouse, the keyboard and touch. Pressing a button, or a suggestion arriving, while a cell had
  typing in it. Undo of a period that was added or removed.
- Two tabs, full storage, a damaged saved board, and a killed browser.
- Stopping a search and starting again, moves during one, and a worker that couldn't be fetched. The
  largest search took 46 seconds.
- Printed statements, 390 px, and the suggestion's place at 1400 by 1000 after *Largest first*.

### Bug: with Hebrew or Arabic names, a charge points backward and an equation is false

Open this file. Call its first department A, and its second B.

    Department,Column,Cost,Measure,מחשוב,בניינים,רכב,בית
    מחשוב,1,600,h,0,20,50,30
    בניינים,2,300,h,10,0,10,80
    רכב,team,,,,,,
    בית,team,,,,,,

| Where | The right answer | What the screen has, from left to right |
|-|-|-|
| *Trace*, the $120.00 charge in the *Follow* list | A → B | B → A |
| *Comparison*, the first equation | A = $600.00 + 10/100 of B = $642.86 | A = $600.00 + 10/100 of $642.86 = B |

A charges B, as the drawing and the table of routes show. The list's arrow says that B charges an
earlier column, which SPEC.md rules out. The equation reads as a tenth of A's own full cost, which
doesn't add up, and as if A's full cost equaled B's, which is $428.57. The second equation is turned
in the same way, and so is one with Arabic names. The page's text is in the right order, so this
shows only on the screen.

### For the owner to decide

README.md names each of these gaps. Each was tried, and could hurt a user.

1. **A saved file that's cut short can open with wrong figures.** Add a period to "Three departments",
   save it, and cut the file after the "3" of the first period's last "30.00". The team rows are gone,
   so the page asks "Are Motor and Home the selling teams?", which they are. After a yes it says
   "Opened". The second period is missing, and Motor pays $729,230.77 in the first, not $480,000.00.
   Likewise, a file that marks no team has its Total column charged half of all costs after a yes.
2. ***Largest first* is refused on the board that the page opens on,** since Security would be left
   with $813,069.01. So a newcomer's first press gives an error. This is README.md's open question.
3. **Errors in different periods cancel in the suggestion.** On a board that put $500.00 of $1,000.00
   on the wrong team in H1, and the reverse in H2, the page said "No order comes closer than yours",
   even with H1 showing. It does say that it goes by the totals, but *Save charges* posts each period.
4. **With seven or eight departments, the first suggestion can be far from the closest.** On one of
   four random boards it misplaced $27,414.45, where *Try every order* found $3,134.23. The page
   warns of this.
5. **A damaged saved board can't be had back from the page.** "Five departments" shows in its place,
   with a warning that goes at the next change. The old text is then only in the browser's storage.
6. **Small ones.** *Save charges* writes a team called +Life as `'+Life`, which a ledger may not match.
   Three periods on a board with no departments come back from a file as "Period 1" alone. If arrows
   in names give two charges one label, choosing the second under *Follow* traces the first.

## 2027-01-09, of c3d65be

A second review, of what the first didn't try. The code is the same, so the first one's bug and
questions still stand. One small bug was found. No amount was wrong, and no saved work was lost.

### What was tried

All of it was on the built page, in Chromium. The model was a new one, in exact arithmetic.

- *Try every order* on 12 boards of seven or eight departments, with up to 12 periods. The rank, the
  count of orders, and what the closest and the worst misplace all agreed with the model.
- About 1,600 statements for single periods of 150 boards, and the full costs under Comparison. The
  charges and full costs agreed, and the tables of whose costs those were added up. No team's
  part of an original cost was 3 cents from its exact share.
- About 1,800 random steps by mouse and keyboard, through the cells, the forms, removals, periods,
  drags, *Largest first*, Undo and Redo. After each, the saved board, the cells and the teams'
  charges agreed with the model.
- The browser's own Ctrl+Z and Ctrl+Y across cells and forms, double clicks, and Undo of 260 edits.
- Leaving the page and coming back, even during a search or after another tab's change. A frozen tab,
  and a browser that blocks storage.
- Files as spreadsheets write them: other separators, encodings and line ends, and currency formats.
  Each opened rightly or was refused. Also files with thousands of rows or columns, and names such
  as `__proto__`, or with quotes and tags.
- Printing from dark mode, printing Comparison, long names, and screens of 320 px or in landscape.

### Bug: *Try every order* panics if its Wasm file can't be fetched

Open the file of case 5 in TICKET.md, and agree to its teams. Have the site drop the connection, or
answer 404, for `assets/full_search-*.wasm` alone, as when a connection fails after the worker's
script has come. Press *Try every order*.

- **The right answer** is "The search couldn't be loaded. Check your connection." The page says that
  when it's the worker's script that can't be fetched. The suggestion for several periods also says
  to check the connection, when it lacks this same Wasm file.
- **What it did** was panic, with the uncaught error "this Kept's worker has ended, or its
  AudioContext has been closed". The analyst sees only "Something went wrong."

The board is unharmed, and pressing again works once the file can be fetched. "Something went wrong."
is then still showing, beside the finished search.

### For the owner to decide

1. **A blank cost in a file is taken as $0.00, without a word.** With one of two departments' Cost
   cells emptied, the page said "Opened", and shared out $300.00 in place of $900.00. Blank usage is
   natural, but a blank cost may be a figure that hasn't come in yet. README.md doesn't give this rule.
2. **A long form's refusal can be out of sight.** With 8 departments and 12 teams, at 1366 by 650 or
   on a phone, edit a department, type `4.9m` as its cost, and press Enter. Nothing seems to happen,
   since the reason is at the foot of the form, and isn't scrolled to.
3. **Trace's drawing can give two teams one label.** Commercial Lines North and Commercial Lines South
   are both "Commercial Line…", on bars of the same color. A name in capitals can lose its first
   letters too: in the first column, WORKPLACE MANAGEMENT is cut to "ORKPLACE MANAG…". The lists below
   have the whole names.
4. **A very large usage is cut short in its cell.** Beside the measure "transactions", 1,234,567,890
   shows as "1,234,567…", even at 1400 px.
