# Shared Cost Order Board

An insurer's support departments serve one another as well as the teams that sell policies. On this
board each department passes its accumulated cost only to the right, which accountants call the
step-down method. The page shows who gains and who loses from the order, against the reciprocal
method, which counts mutual service fully.

It runs in the browser with no server, and is written in Stet. Stet's pages are experimental, and
this one has been tried only in Chromium.

    stet run --watch    # serves it at http://127.0.0.1:8080, and needs Node 22.15 or later
    stet test           # the page tests need Chromium, and --scripts times the largest boards
    stet prove
    stet release        # writes the site to site/dist

## Using it

- **Enter the figures** under *Costs and usage*, or open a CSV file. *Save CSV* shows the format.
  A form that's refused keeps what was typed, and scrolls to its reason, which is under its title.
- **Drag a department** into a column, or between two to give it its own. The figures change as you
  hold it, and the places that would be refused are striped. You can also press Space on its handle
  and use the arrows, or tap the handle and then the place. Eight columns fit at 1400 px, with the
  selling teams below them. In a narrower window, a count on each side says how many are hidden.
- ***Largest first*** gives each department a column of its own, by its own cost over all periods,
  whichever is showing. Of two that are equal to the cent, the one listed first under *Costs and
  usage* goes to the left. It acts once, is one step to undo, and keeps a search and its result. It's
  disabled while the departments stand in that order.
- **The teams' bars** show gains to the left and losses to the right. Their scale is given below them.
  With more than six teams, the suggestion stands directly under the columns.
- **Take the suggestion** with *Use this order*. An order is closer if the teams that overpay do so
  by less in all.
- ***Try every order*** finds the closest order for seven or eight departments. Until it has
  finished, the suggestion is one that no single move improves. You can go on working meanwhile, and
  moves keep both the search and its result. Any other change to the board drops them, even a new
  name or measure, and so does a reload. Its code is fetched from the site when you press it. If
  any of that fails to arrive, the page says to check the connection, and you can press it again.
- ***Trace*** follows any charge to the teams that pay it, ***Comparison*** sets out both
  calculations, and ***Statements*** prints an explanation for each team and department. A long route
  takes several lines, so that its amount is whole even on a phone. So does a long name in the
  drawing, which is never shortened. If two labels would still read alike, as when the names differ
  only by a kind of space, the later one gets a number, such as "(2)".

In a CSV file, each selling team has a row with its name, `team` under *Column*, and nothing else. If
a file marks any team, a usage column that has no row is refused. If it marks none, the page lists the
columns that have no row, and asks whether they're the selling teams. Such a file can't be checked
further: after a yes, a total or a department whose row was deleted becomes a team, and is charged.
A saved file that was cut short looks like one of those, since its teams' rows come last. It may lack
periods or figures, so if a file from *Save CSV* brings up that question, cancel and find a whole copy.

A file is refused if a department's *Cost* is empty or has only spaces, and the refusal names the
department and any period. A cost written as 0 opens. Blank usage means 0, and so does a blank in the
page's own cells and forms.

A name in Hebrew or Arabic reads in its own direction, and leaves the words, arrows and amounts around
it where an English one would. So do measures, periods and files' names, in messages and statements
too. The page puts invisible marks around such a name as it shows it, and never in what it saves.

The browser keeps one board for all of its tabs, even through a crash. Undo lasts until a reload, or
a change in another tab. So the page asks before an example or a file replaces your own board, and
the browser asks before a reload while a cell or a form has typing in it. If another tab has saved a
board that this one hadn't yet shown, that board is kept, and the change here is refused.

If the browser can't save a change, as when its storage is full, a warning stays in sight until a
later save works, and the browser asks before a reload. If another tab saves meanwhile, its board is
the one that's kept, and the warning stays.

After a reload, a removal or an edit is final. If the saved board can't be read, the page warns of
it. Its text stays in the browser's storage, but isn't offered as a file.

## Periods

A board has 1 to 12 periods. They share the departments, measures, teams and order, and each has its
own costs and usage. An example, an older file and an older saved board open as "Period 1".

- **Choose what shows** above the board: one period, or *All periods*, where a board that has several
  opens. Choosing isn't a step to undo, isn't saved, and keeps a search and its result.
- **Add, rename or remove a period** there too. A new one goes at the end, with the last one's
  figures. The only one can't be removed, and none can be called "All periods".
- **With one period showing,** figures are entered for it alone. A new department or team starts at
  zero in the others. A new name or measure, or a removal, affects them all.
- **Under *All periods*,** each amount is the sum of the periods' own. Usage shares and rates are left
  out, and figures can't be entered. Statements list each period, with totals.
- **A change that strands costs in any period is refused,** whichever is showing. If there are
  several, the refusal names the first such period.
- **The suggestion, the rank and *Try every order* judge all periods together.** An order is allowed if
  every period allows it, and misplaces what the teams overpay on their totals. *On the wrong teams*
  follows what's showing. With several periods and more than four departments, the suggestion is
  worked out in the background, by code that's fetched from the site. If that fails, the page says so
  and offers to try again.
- ***Save CSV*** adds a first column, *Period*, unless the board has only "Period 1". Each department
  has one row in each period, all with the same *Column* and *Measure*. Each team has one row, with no
  period. Rows may stand anywhere, and periods and departments are listed as they first appear.
- ***Save charges*** downloads every charge in the periods that are showing, for the ledger.

## The rules

These are **proved** of every period, in `site/src/rules/board.stet` and `year.stet`:

1. The selling teams' final charges equal the original costs to the cent, and none is negative.
2. No department charges its own column, an earlier one, or anyone who doesn't use it.
3. A move puts the department at the place that was asked for, and leaves the others in their order.
   It's refused if that leaves a department with costs and no users to its right in any period, and
   only then. Costs that it has been charged count, as well as its own. Checking an order finds such
   a department, what it would be left with, and if there are several periods, the first such period.
   That the refusal then says so is only tested.
4. Each department passes on all that it has, and each charge is less than a cent from its exact
   share by the usage to the right.

These are **proved** of the suggestion, in `search.stet` and `full_search.stet`. An order is allowed if
every period allows it, and is judged by the teams' totals:

5. A suggested order is allowed, and is strictly closer to the comparison's figures than the current
   one.
6. After a full search, no allowed order is closer than the suggestion, or than the current order if
   nothing is suggested. None that's as close as the suggestion has fewer columns. That the search
   has finished, and was of the same figures, is **checked on every call**. The page makes a full
   search by itself with up to six departments, and with more when you press *Try every order*. That
   it does so is only tested.
7. Without a full search, no single move improves on the suggestion, or on the current order if
   nothing is suggested. A closer order may still exist.

The comparison's equations are solved by an elimination that isn't proved. Its answer is put back
into them and **checked on every call**, and a wrong one would panic and not be shown. Given that
check, these are **proved** of each period, in `reciprocal.stet`:

8. All usage counts, except by departments whose work never reaches a selling team by any chain of
   service. On a board, those departments have no costs.
9. Each team's figure, and each line of it, is within a cent of what its usage costs at rates that
   solve the reciprocal equations exactly.
10. No figure or line is negative. The lines add up to the figure, and the figures add up to the
    original costs.

These are **proved** of the periods together, in `year.stet`, `mutual.stet` and `edits.stet`:

11. Every period has the same order, and its charges follow from that and its own figures alone.
12. Each team's total is the sum of its periods' charges to the cent, and so is its total in the
    comparison. The other sums under *All periods* are only tested.
13. Entering a cost or a usage in the table changes no other period's figures or charges. For the
    forms, that's only tested.
14. Adding, renaming or removing a period changes no other's figures or charges, and a new one has
    the last one's.
15. *Largest first* gives each department a column, by its own cost over the periods together, with
    the largest at the left and ties as listed. It changes no cost, usage, name or period. It's
    refused just when a move to that order would be. The check for whether the departments already
    stand in that order is proved too. That the button is then disabled, and that it goes by all
    periods whichever is showing, are only tested.

These are **proved** of the page, in `site/src/consent.stet`, `spreadsheet.stet` and `labels.stet`:

16. An example or a file replaces the open board only after a yes to a question, or if the board was
    found to be an unchanged example. Finding that out is only tested.
17. A file's selling teams each have a row that marks them, or else the analyst has said yes to a
    question about those that don't. Splitting the file into cells, reading and comparing its names
    and marks, and the question's wording are only tested.
18. A file opens only if it gives each department's cost in each period, in a cell that isn't blank,
    and the board has those costs. As in 17, reading the cells, names and amounts is only tested. So
    are the refusal's wording, that it leaves the board alone, and that every saved file opens.
19. No two bars under *Trace* get labels that read alike, whatever spaces or invisible characters
    they have. Finding those characters is only tested. So is that each label has its whole name, is
    drawn at its own bar, and stays inside the drawing and clear of the others.

The proofs are about calculations that finish without a panic. Rules 1 to 15 cover what's worked out
in `site/src/rules`, and not what the page does with it. These are **only tested**:

- That no calculation panics, and so that the comparison always passes its check. Generated boards
  have up to eight departments, twelve teams and twelve periods, long chains of service, and the largest amounts.
- That the page passes the rules the right things: the card and the lane where it was dropped, the
  period that's showing, and the current figures for the comparison and the suggestion.
- Who gets a spare cent, and that the comparison never gives one to a team that used nothing.
- The departments' full costs in the comparison. The whole comparison is also tested against hand
  calculations, and against two other methods.
- That the ranking counts each allowed order once, and that the page says "closest" only after a full
  search.
- What stops a search or drops its result, and what the page shows while it waits for a suggestion.
  A script loses the connection as each of a search's two files loads. A panic in the search itself
  would be reported in the same words.
- Speed, which scripts time in Chromium on the largest boards. With twelve periods, charges have
  followed a change in 0.1 seconds and the suggestion in 0.4, against limits of 0.5 and 5. *Try every
  order* has taken 4 to 14 seconds for one period, against 60, and 47 to 99 for twelve, against 180.
  That last script is in `slow/`, and is run by hand.
- The traced routes: they add up to each original cost, each charge and each final charge, and each
  charge is a proportional slice. One step of that is proved, which takes a charge out of what its
  sender still holds, in proportion.
- That an amount is read as it was typed, and that a blank or repeated name is refused.
- That no name changes the order of what's around it. A script measures each screen in Chromium, with
  eleven kinds of name.
- That a form's refusal is in sight, in three sizes of window.
- That an edit changes just what was entered, and is refused only if it has to be.
- Saving and its warnings, Undo, CSV files and *Save charges*, and all that the page draws and prints. No test kills
  the browser: one checks where the board is saved, and a crash has only been tried by hand.

## Where the brief was silent

- If the order of *Largest first* would strand costs, it's refused with the reason, as a move is, and
  nothing changes. That happens on "Five departments", which the page opens on: Security costs least
  and serves no selling team, so in the last column its costs would reach nobody. The button stays
  enabled, so that it can say why, and no nearby order is put in its place.
- *Largest first* stands above the columns, at the end of the periods' row, so it takes no height on a
  wide screen. A board with no departments doesn't have it.
- An edit, a removal or a file that would leave a department with costs and no users to its right
  is refused, as a move is. A department with nothing to pass on can stand anywhere.
- A new department starts in a new first column. Empty columns close up, and the cards within a
  column keep a fixed order, since that makes no difference.
- Spare cents go to the largest remainders, and on a tie to the user that's listed first.
- A department's use of itself isn't recorded. If none of its work reaches a selling team, even
  through others, the comparison charges it nothing, since it could never pass that on.
- A charge is traced as a proportional slice of all that its sender has accumulated. Rounding can
  put a slice out by up to a cent for each charge that the sender makes. So the routes add up to the
  cent, but one may be a few cents from its exact share.
- Names are compared without their invisible characters, which are Unicode's default-ignorable ones,
  and one that has nothing else is blank. A board that the browser saved with such names still opens,
  and each can be corrected in its form. In a CSV file they have to be corrected first.
- A row's name has to be in the same case as its column's heading.
- A new period shows once it's added. Renaming a period drops a search, as any edit does.
- Departments and teams are added, edited and removed with one period showing. Under *All periods*,
  *Costs and usage* lists each period's own costs, and Comparison gives full costs without equations.
- In a file, a period has to be in the same case in each row. A board with no departments has no rows
  to name its periods, so its file opens as "Period 1".
- *Save charges* has senders and receivers in the order of *Costs and usage*, whichever columns they
  stand in. Unlike *Save CSV* it has no byte order mark, since it's for a program. In both, a name that
  a spreadsheet would run as a formula gets an apostrophe in front.
- A version of the page from before periods can't read a board that this one has saved, and warns of
  that.
- Names may contain arrows, so two choices under *Trace* can have the same label.
- A board holds 8 departments and 12 teams. A cost or a usage is from 0 to 10 billion, with two
  decimals. Money is in dollars, and is written as in 1,250.50, with no sign or exponent.

## The code

`site/src/rules` has the calculations, with no vars or views. Its `laws.stet` and
`reciprocal_laws.stet` define the words that the claims use, and its `proofs` folder has the longer
arguments. A `Company` is one period's figures, and a `Board` is that in an order that works. `Books`
and `Year` are the same for all the periods. `site/src/state.stet` keeps the open year,
`site/src/showing.stet` picks the periods to show, and `site/src/views` draws them.
`site/src/searching.stet` runs the longer searches in a worker, with the same rules built as Wasm.
A name that's to be shown goes through `set_apart`, in `rules/direction.stet`.

Dragging, tables, tabs, menus, dialogs, toasts, shortcuts, Undo, icons and the file button are Stet's
own parts. The ribbons and the histogram are drawn by hand, since there's no part for charts. Four
parts that might have fitted were left:

- The data table's `grid` edits the fields of a record, and here the columns are departments that
  come and go. So the figures are ordinary fields inside a data table.
- `tabs` could choose the period, but thirteen names of up to 40 characters don't fit in a row. So
  that's a plain select.
- `tooltips` appear beside an element, and a ribbon can span the whole drawing. So a ribbon has an
  SVG title, which appears at the pointer.
- `unicode/wrapping` could break the drawing's labels into lines, but it never splits a word that's
  too wide.
