# Reviews

## 2027-01-09, of ea4fa0c

One bug was found, in how some names are shown. No amount was wrong, and no saved work was lost.

### What was tried

All of it was on the built page, in Chromium.

- About 700 generated boards, against a separate model in exact fractions. They had up to 8
  departments, 12 teams and 12 periods, with ties, zeros, single cents and the largest amounts. The
  charges, refused files, misplaced amounts, Trace's totals, both CSV files and *Largest first* all
  agreed. So did the rank and the closest order, which were compared for up to six departments.
- Odd names and amounts, saved and opened again, and files that were empty, doubled or cut short.
- The mouse, the keyboard and touch. Pressing a button, or a suggestion arriving, while a cell had
  typing in it. Undo of a period that was added or removed.
- Two tabs, full storage, a damaged saved board, and a killed browser.
- Stopping a search and starting again, moves during one, and a worker that couldn't be fetched. The
  largest search took 46 seconds.
- Printed statements, 390 px, and the suggestion's place at 1400 by 1000 after *Largest first*.

### Bug: with Hebrew or Arabic names, a charge points backward and an equation is false

Open this file. Call its first department A, and its second B.

    Department,Column,Cost,Measure,מחשוב,בניינים,רכב,בית
    מחשוב,1,600,h,0,20,50,30
    בניינים,2,300,h,10,0,10,80
    רכב,team,,,,,,
    בית,team,,,,,,

| Where | The right answer | What the screen has, from left to right |
|-|-|-|
| *Trace*, the $120.00 charge in the *Follow* list | A → B | B → A |
| *Comparison*, the first equation | A = $600.00 + 10/100 of B = $642.86 | A = $600.00 + 10/100 of $642.86 = B |

A charges B, as the drawing and the table of routes show. The list's arrow says that B charges an
earlier column, which SPEC.md rules out. The equation reads as a tenth of A's own full cost, which
doesn't add up, and as if A's full cost equaled B's, which is $428.57. The second equation is turned
in the same way, and so is one with Arabic names. The page's text is in the right order, so this
shows only on the screen.

### For the owner to decide

README.md names each of these gaps. Each was tried, and could hurt a user.

1. **A saved file that's cut short can open with wrong figures.** Add a period to "Three departments",
   save it, and cut the file after the "3" of the first period's last "30.00". The team rows are gone,
   so the page asks "Are Motor and Home the selling teams?", which they are. After a yes it says
   "Opened". The second period is missing, and Motor pays $729,230.77 in the first, not $480,000.00.
   Likewise, a file that marks no team has its Total column charged half of all costs after a yes.
2. ***Largest first* is refused on the board that the page opens on,** since Security would be left
   with $813,069.01. So a newcomer's first press gives an error. This is README.md's open question.
3. **Errors in different periods cancel in the suggestion.** On a board that put $500.00 of $1,000.00
   on the wrong team in H1, and the reverse in H2, the page said "No order comes closer than yours",
   even with H1 showing. It does say that it goes by the totals, but *Save charges* posts each period.
4. **With seven or eight departments, the first suggestion can be far from the closest.** On one of
   four random boards it misplaced $27,414.45, where *Try every order* found $3,134.23. The page
   warns of this.
5. **A damaged saved board can't be had back from the page.** "Five departments" shows in its place,
   with a warning that goes at the next change. The old text is then only in the browser's storage.
6. **Small ones.** *Save charges* writes a team called +Life as `'+Life`, which a ledger may not match.
   Three periods on a board with no departments come back from a file as "Period 1" alone. If arrows
   in names give two charges one label, choosing the second under *Follow* traces the first.
