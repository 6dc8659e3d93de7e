# Shared Cost Order Board

An insurer's support departments serve one another as well as the teams that sell policies. This
page helps an analyst choose the order in which those departments pass on their costs.

Each department stands in a column, and passes its accumulated cost only to the right, which
accountants call the step-down method. The page compares the teams' charges with the reciprocal
method, which counts mutual service fully. It shows who gains and who loses, suggests a closer order,
and prints statements. It runs in the browser, with no server.

## Try it

You need Stet, and Node 22.15 or later. Run `stet run --watch` in this folder, and go to
http://127.0.0.1:8080. The page opens on the example "Five departments".

1. Save these lines as `costs.csv`, press *Open CSV*, and choose that file.

       Department,Column,Cost,Measure,Technology,Buildings,Motor,Home
       Technology,2,600,hours,0,20,50,30
       Buildings,1,300,rooms,10,0,10,80
       Motor,team,,,,,,
       Home,team,,,,,,

   Technology costs $600, and works 20 hours for Buildings, 50 for Motor and 30 for Home. It stands
   in column 2, so it can't charge Buildings.
2. Motor is charged $423.75 and Home $476.25. The page says that $59.46 is on the wrong teams.
3. It suggests the order Technology → Buildings, which misplaces $17.62.
4. Press *Use this order*. Motor is now charged $346.67 and Home $553.33, and no order comes closer.

You can also drag the departments into an order of your own, and enter figures under *Costs and
usage*.

## What is proved

These hold for every input, in any calculation that finishes without a panic.

- **The charges.** In each period, the selling teams' final charges equal the original costs to the
  cent, and none is negative. No department charges its own column, an earlier one, or anyone who
  doesn't use it. Each passes on all that it has, and each charge is less than a cent from its exact
  share by the usage to the right.
- **Moves.** A move puts the department at the place that was asked for, and leaves the others in
  their order. It's refused just when it would *strand* a department in some period, which means
  leaving it with costs and no users to its right. Checking an order finds that department, its
  amount and the first such period.
- ***Largest first*** gives the order that's [described below](#largest-first), changes nothing else,
  and is refused just when a move to that order would be. The check for whether the departments
  already stand in that order is right.
- **The suggestion** is allowed in every period, and is strictly closer than the current order. After
  a full search, no allowed order is closer than the suggestion, and none that's as close has fewer
  columns. Without one, no single move improves on it. If nothing is suggested, then no order, or no
  single move, is closer than the current order.
- **The comparison** counts all usage, except by departments whose work never reaches a selling team,
  and those have no costs. Each team's figure, and each line of it, is within a cent of what its
  usage costs at rates that solve the reciprocal equations exactly. None is negative, the lines add
  up to the figure, and the figures add up to the original costs.
- **Periods.** They all have the same order, and each one's charges follow from that and its own
  figures alone. A team's total is the sum of its periods', to the cent, in both methods. Entering a
  figure in the table, or adding, renaming or removing a period, changes no other period's figures
  or charges. A new period has the last one's.
- **Opening a board.** An example or a file replaces the open board only after a yes, or if that board
  was found to be an unchanged example. Each of a file's selling teams has a row that marks it, or
  the analyst has said yes to it. Each of the board's costs is written in the file, in a cell that
  isn't blank.
- **Labels.** No two bars under *Trace* get labels that read alike.

Those proofs rely on two things that are **checked on every call**, and would panic if false. One is
that the comparison's answer fits its equations, since solving them isn't proved. The other is that a
full search has finished, and was of the same figures.

## What is only tested

- **The page** passes the calculations the right card, place, period and figures. All that it draws,
  prints and says is only tested too, including the wording of refusals, disabling *Largest first*,
  and where names and labels stand on the screen.
- **No calculation panics** on generated boards, which go up to every limit.
- **Spare cents, full costs, and the other sums** under *All periods* are tested. So is the whole
  comparison, against hand calculations and two other methods.
- **The traced routes** add up to each cost and each charge, in proportional slices. Only the step
  that takes one charge out of what its sender holds is proved.
- **The ranking** counts each allowed order once, and the page says "closest" only after a full
  search. When a search starts, stops, fails or is dropped is only tested too.
- **An edit** changes just what was entered, and is refused only if it has to be. A form changes no
  other period's figures.
- **Reading** a file's cells and marks, and any amount or name, is only tested. So is comparing names,
  and finding their spaces and invisible characters.
- **Every saved file opens,** and a refused one leaves the board alone. *Save charges*, Undo, the
  browser's storage and recognizing an unchanged example are only tested too. A crash has only been
  tried by hand.
- **Speed** is timed on the largest boards. Charges follow a change within 0.5 seconds, and the
  suggestion within 5. *Try every order* takes under 60 seconds for one period, and 180 for twelve.

## The page's rules

### Columns and charges

- Drag a department into a column, or between two to give it its own. The figures change as you hold
  it, and the places that would be refused are striped. You can also press Space on its handle and
  use the arrows, or tap the handle and then the place.
- Any change or file that would strand a department is refused, whichever period is showing. If there
  are several, the refusal names the first such period. Costs that a department has been charged
  count too, and one with nothing to pass on can stand anywhere.
- A new department starts in a new first column. Empty columns close up, and the cards within a
  column keep a fixed order.
- Spare cents go to the largest remainders, and on a tie to the user that's listed first. The
  comparison never gives one to a team that used nothing.
- A department's use of itself isn't recorded. If none of its work reaches a selling team, even
  through others, the comparison charges it nothing.
- The teams' bars show gains to the left and losses to the right, with their scale below them.
- Eight columns fit at 1400 px, with the selling teams below them. In a narrower window, a count on
  each side says how many are hidden.

### Largest first

- It gives each department a column of its own, with the largest at the left. It goes by their own
  costs over all periods, whichever is showing. Of two that are equal to the cent, the one listed
  first under *Costs and usage* goes to the left.
- It counts as one move, and as one step to undo. A later change of cost moves no card.
- If that order would strand a department, it's refused with the reason, and no nearby order is put
  in its place. That happens on "Five departments", where Security costs least and serves no selling
  team. The button stays enabled, so that it can say why.
- The button is at the end of the periods' row, unless the board has no departments. It's disabled
  while they stand in that order.

### The suggestion

- An order is closer if the teams that overpay do so by less in all. The suggestion, the rank and
  *Try every order* judge all periods together, by the teams' totals.
- With up to six departments, the page makes a full search by itself. With seven or eight, it
  improves the order by single moves, and a closer order may exist until *Try every order* has
  finished. You can go on working meanwhile.
- A move, or choosing which period shows, keeps a search and its result. Any other change to the board
  drops them, even a new name or measure, and so does a reload.
- *Try every order* runs in the background, and so does the suggestion if there are several periods
  and more than four departments. Their code is fetched from the site. If any of it fails to arrive,
  the page says to check the connection, and you can try again.
- With more than six teams, the suggestion stands directly under the columns.

### Figures and names

- A board holds 8 departments and 12 teams. A cost or a usage is from 0 to 10 billion, with two
  decimals. Money is in dollars, and is written as in 1,250.50, with no sign or exponent. In the
  page's cells and forms, a blank means 0.
- A form that's refused keeps what was typed, and scrolls to its reason, which is under its title.
- A blank or repeated name is refused. Names are compared without their invisible characters, which
  are Unicode's default-ignorable ones, and one that has nothing else is blank. A board that the
  browser saved with such names still opens, and each can be corrected in its form. In a file they
  have to be corrected first.
- A name in Hebrew or Arabic reads in its own direction, and leaves the words, arrows and amounts
  around it where an English one would. So do measures, periods and files' names, in messages and
  statements too. The page shows such a name between invisible marks, and never saves those.

### Periods

- A board has 1 to 12 periods. They share the departments, measures, teams and order, and each has
  its own costs and usage. An example, or a board that was saved without periods, opens as "Period 1".
- Above the board, choose one period or *All periods*, where a board that has several opens. The
  choice isn't saved, and isn't a step to undo. *On the wrong teams* follows it.
- Add, rename or remove a period there too. A new one goes at the end, with the last one's figures,
  and then shows. The only one can't be removed, and none can be called "All periods".
- Figures are entered, and departments and teams are added, edited and removed, with one period
  showing. The figures are for that period alone, and a new department or team starts at zero in the
  others. A new name or measure, or a removal, affects them all.
- Under *All periods*, each amount is the sum of the periods' own, and usage shares and rates are
  left out. *Costs and usage* lists each period's own costs, *Comparison* gives full costs without
  equations, and statements list each period, with totals.

### Files

- *Save CSV* writes the board in the format that *Open CSV* reads, as in the example above. Rows may
  stand anywhere, and periods and departments are listed as they first appear. A row's name has to be
  in the same case as its column's heading.
- A file is refused if a department's *Cost* is empty or has only spaces, and the refusal names the
  department and any period. A cost written as 0 opens, and blank usage means 0.
- Each selling team has one row, with its name, `team` under *Column*, and nothing else. If a file
  marks any team, a usage column that has no row is refused.
- If it marks none, the page lists the columns that have no row, and asks whether they're the selling
  teams. After a yes, even a total, or a department whose row was deleted, becomes a team and is
  charged. A saved file that was cut short brings up that question too, since its teams' rows come
  last. It may lack periods or figures, so cancel and find a whole copy.
- *Save CSV* adds a first column, *Period*, unless the board has only "Period 1". A file without that
  column opens as "Period 1", and so does one with no departments. Each department has one row in
  each period, all with the same *Column* and *Measure*. A period has to be in the same case in each
  row, and a team's row has none.
- *Save charges* downloads every charge in the periods that are showing, for the ledger. Senders and
  receivers are in the order of *Costs and usage*, whichever columns they stand in. Unlike *Save CSV*
  it has no byte order mark, since it's for a program.
- In both files, a name that a spreadsheet would run as a formula gets an apostrophe in front.

### Trace, Comparison and Statements

- *Trace* follows any charge to the teams that pay it, *Comparison* sets out both calculations, and
  *Statements* prints an explanation for each team and department.
- A charge is traced as a proportional slice of all that its sender has accumulated. Rounding can put
  a slice out by up to a cent for each charge that the sender makes. So the routes add up to the
  cent, but one may be a few cents from its exact share.
- A long route takes several lines, so that its amount is whole even on a phone. So does a long name
  in the drawing, which is never shortened. If two labels would still read alike, as when the names
  differ only by a kind of space, the later one gets a number, such as "(2)".

### Saving and Undo

- The browser keeps one board for all of its tabs, even through a crash. Undo lasts until a reload,
  or a change in another tab, and after that a removal or an edit is final.
- The page asks before an example or a file replaces your own board. The browser asks before a reload
  while a cell or a form has typing in it.
- If another tab has saved a board that this one hadn't yet shown, that board is kept, and the change
  here is refused.
- If the browser can't save a change, as when its storage is full, a warning stays in sight until a
  later save works, and the browser asks before a reload. If another tab saves meanwhile, its board is
  the one that's kept, and the warning stays.
- If the saved board can't be read, the page warns of it. Its text stays in the browser's storage, but
  isn't offered as a file. A version of the page that has no periods gives that warning for any board
  that this one has saved.

## Known limits

- A usage of a billion or more can be cut short in its cell.
- Names may contain arrows, so two choices under *Trace* can have the same label.
- A panic inside a background search would be reported as a lost connection.
- Stet's pages are experimental, and this one has been tried only in Chromium.

## The code

    stet test           # the page tests need Chromium, and --scripts adds those in test/
    stet prove
    stet release        # writes the site to site/dist

The search of twelve periods is timed by `slow/largest_year_search.mjs`, which is run by hand.

A `Company` is one period's figures, and a `Board` is that in an order that works. `Books` and `Year`
are the same for all the periods. The code is in `site/src`.

- `rules/` has the calculations and their claims, with no vars or views. Files called `laws` define
  the claims' words, and `proofs/` has the longer arguments. Read `names.stet` before comparing names,
  and `direction.stet` before showing one.
- `state.stet` keeps the open year, `consent.stet` asks before it's replaced, `showing.stet` picks the
  periods to show, and `views/` draws them.
- `searching.stet` chooses a search, and runs the longer ones in a worker, as Wasm.
- The tests share `steps.tests` and `rules/fixtures.tests`.

Dragging, tables, tabs, menus, dialogs, toasts, shortcuts, Undo, icons and the file button are Stet's
own parts. The ribbons and the histogram are drawn by hand, since there's no part for charts. Four
parts that might have fitted were left:

- The data table's `grid` edits the fields of a record, and here the columns are departments that
  come and go. So the figures are ordinary fields inside a data table.
- `tabs` could choose the period, but thirteen names of up to 40 characters don't fit in a row. So
  that's a plain select.
- `tooltips` appear beside an element, and a ribbon can span the whole drawing. So a ribbon has an
  SVG title, which appears at the pointer.
- `unicode/wrapping` could break the drawing's labels into lines, but it never splits a word that's
  too wide.
