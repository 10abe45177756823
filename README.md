# Query Plan Reader

This is a web page for finding out why a PostgreSQL query was slow. You paste what `EXPLAIN ANALYZE` printed, and the page redraws the plan with pipes as thick as the rows in them. It names the step where the row estimates first went wrong, and ranks the steps by their own time. It has no server, and keeps your report only for as long as its tab is open.

The page is written in Stet, whose pages are experimental, and it has only been tried in Chromium. Run these commands in this folder:

```sh
stet run --watch    # serves the page, and prints the address to open
stet release        # writes the site to site/dist, ready to be hosted
stet prove --thorough && stet test --thorough --scripts    # checks a change
```

## An example

Copy this report, and paste it on the page.

```text
Nested Loop  (cost=0.29..95.00 rows=20 width=16) (actual time=0.050..950.000 rows=20000 loops=1)
  ->  Seq Scan on customers  (cost=0.00..45.00 rows=5 width=8) (actual time=0.020..40.000 rows=5000 loops=1)
  ->  Index Scan on orders  (cost=0.29..9.00 rows=4 width=8) (actual time=0.010..0.180 rows=4 loops=5000)
Execution Time: 951.000 ms
```

The page draws three steps. This is what it finds, as "Copy findings" gives it:

```text
Where estimates go wrong
- Step 2: Seq Scan on customers. Expected 5 rows, got 5,000. Spreads to 1 step.

Where the time goes
- Step 3: Index Scan on orders. 900 ms in 5,000 loops, 95% of all own time.
```

The Nested Loop also gave 1,000 times too many rows, but it only inherited that error from step 2. Step 3's estimate was right, and it's slow because it ran once for each of step 2's rows. So step 2's estimate is the one to mend.

## What's proved, and what's only tested

The proofs are about [the rules below](#the-rules). They say what an answer is, if one comes, and no rule is left to a check at run time. Those about reading hold for any text, once it has been split into lines. The others hold for every plan, once it has been read.

**Reading**

- It's proved that no step is made up, put out of order or changed by a later line. Each has the parent that the rule gives, where any line that looks like a heading may end a branch, and none lacks an input that it needs.
- It's proved that no line that's recognized as a step is lost, unless it's the rest of a broken step or a sentence above the root. Any line that begins with an arrow and two spaces is recognized. Nothing above the root has an arrow, and the root has none either if a sentence with figures was passed over.
- The limits on joining lines are proved, and so is the rule for refusals. The line that's named always seems to begin a step.
- It's only tested that a good report is taken. The proofs leave room to refuse one as badly indented, partly timed, cut off or a second plan, and don't say that a broken step is ever joined.
- What a line's words mean is only tested. That covers splitting the text, removing frames, finding where the root's line begins, putting broken lines together, and reading titles and figures. It also covers telling a step with no arrow, a sentence, a heading, a detail, a worker's line and the footer apart, and so which steps are subqueries and whose a detail is. The kind of step in a title is only tested too, and the rules for inputs, Gathers and excuses depend on it.

**Times**

- The rules for loops, processes, totals, own time, InitPlans, CTEs, the ranking and the time outside the steps are proved, under both Clock and Work. No step is given another's results. No own time is negative, and all own times, less all discrepancies, come to the root's time. Waiting for an InitPlan or a CTE never gives a step a discrepancy by itself.
- These are only tested: which results an InitPlan's heading gives and a step's details name, that a reader which gave no time is still listed, and that the rule for finding a scan's CTE gives the one that PostgreSQL meant.

**Blame**

- The rules for misses, feeding, verdicts, excuses and tracing are proved, as is which steps and discrepancies the findings list. A step is never blamed if its miss is under the tolerance, or if a step that feeds it, and has no excuse, missed as far or further in the same direction. If any bad miss has no excuse, some step is blamed. A CTE that gave rows and changes no table isn't blamed for too few, if it was scanned and every scan that ran is called stopped early.
- Rows are floating-point numbers, so those proofs are about rounded products and ratios. An estimate that's right for each loop has no error. If both figures are from 1 to 10^18, the miss is their ratio to within one part in 10^12, however many loops there were.
- It's only tested that the excuses fit what a database really does, and that an error of exactly the tolerance survives rounding.

**Discarded rows**

- Multiplying the count by the loops is proved, and so is which step is named. A wasteful step ran, and discarded more rows than it gave. Whatever counts were read, each step has the same verdict, total, own time and discrepancy.
- Reading and adding up the counts is only tested, and so is that adding a `Rows Removed` line to a report changes nothing else.

**Everything else is only tested.** That includes all that the page draws and says, when the switch is shown, and that the code never panics or hangs. It also includes the lesser figures: shares of the time, the own error that's shown, the order of the blamed steps, a discrepancy's likely cause, and why a step ran so often.

The tests print generated plans with workers, margins and broken lines, and read them back whole, damaged, cut off and two at a time. They compare stops, times and discarded rows with slow models. Scripts open the built site on plans of up to 5,000 scans, 500 levels or 1,000 CTEs, time the widest against plain ones, and check that the selected card is in the frame, in five sizes of window. The samples and the tests' reports were written by hand or generated, and none came from a running database.

## Using the page

- **Opening a report.** Open a sample, paste a report, or drop a file on the page's panels. If it can't be read, an editor opens and says which line is at fault. An email's reply marks can stay, and so can psql's frame or pgAdmin's quotes if mail hasn't broken the lines. `TIMING OFF` is fine, but JSON, `COSTS OFF` and a plain `EXPLAIN` are refused.
- **Undo and reloading.** If something new replaces your plan, or what you had typed in the editor, Undo is offered for ten seconds. A reload keeps your plan, but not the editor's text or your other choices.
- **Estimates.** Red steps introduce a bad estimate, and amber ones inherit one. You choose the *tolerance*, which is whether bad means 2, 10 or 100 times off.
- **Clock and Work.** If a timed report has a step that ran in more than one process, a switch beside "Where the time goes" chooses between Clock and Work. The cards, the ranking and the findings all follow it, and the copied findings then say which was chosen. It starts at Clock, and lasts from plan to plan. A step that you've selected stays selected.
- **Selecting a step** shows the sums behind its figures, and where its error came from or spreads to. The sums show the multiplication by loops, any division by processes, and how much was taken out for which InitPlan or CTE. Any discarded rows come after "Actual". J and K move between steps, and ? opens a guide.
- **The drawing.** When a plan opens or a step is selected, that step's whole card is brought into the frame, at a size that can be read. You can then move the drawing away by hand, and selecting the step again brings it back.
- **Pipes.** A pipe's cross-section follows its rows, down to a hairline. You can have its width follow them instead, or use a log scale. An empty pipe is dashed, and ripples follow the selected step's error, except in a pipe that's more than about 37 cards long, where they'd be too slow to paint.

## The rules

### Reading

**Steps.** If the page takes a report, every step in it is drawn once, under its own parent. That's the nearest step that it's indented under, and whose branch hasn't been ended by a line with an arrow or by a subquery's heading. Every step but the root has an arrow. A second plan is refused even if it's broken, cut off or short of figures, and so is a step that has run into the line before it.

**Refusals.** The page says that there's no plan just when no line has an arrow or figures, or ends partway through the `(cost=` that opens them. Any other refusal names a line, and only faults figures that can't be read from that line alone.

**Broken lines.** A step that mail has broken into as many as four lines is joined again, but a line that can be read alone is joined to nothing. Wherever a step's figures are broken, even inside a word or a number as a terminal does it, they're either read as the unbroken line gives them, or the report is refused at one of that step's lines.

**Sentences.** A line that quotes figures and goes on with more words is passed over, if it has no arrow and the plan's root, with no arrow either, comes after it. A line that ends with its figures, or with only punctuation after them, is taken for a step. So is one that has both groups of figures, if a footer's line such as `Execution Time` comes before the next root: that's a first plan with a note on it, and the report is refused there.

**Missing inputs.** A report that has no other fault is refused as perhaps cut off, at the first step that lacks an input. A Nested Loop, hash join or merge join of any kind needs two. A Hash, Sort, Limit, Materialize, Memoize, Unique, Gather, Gather Merge, Bitmap Heap Scan or any kind of Aggregate needs one. That includes their parallel forms, and steps that never ran. A subquery isn't an input.

**Workers.** A worker's lines, with its `JIT:` block, are details of the step that they stand under. They're shown when that step is selected, and never change any step's figures, processes, verdict or rank. The `JIT:` block at a report's end belongs to no step. If mail broke a worker's line, the rest is known by its words, and is joined to it. Of any other broken detail, the step shows only what's indented under it.

**A scan's CTE** is the one of its name that's printed under the scan, or else before it, under the nearest step above it that has one. The scan may put the name in quotes.

**Loops.** Times, and actual, estimated and discarded rows, are given per loop. They're multiplied by a step's loops before they're compared.

### Times

**Processes.** A Gather or Gather Merge runs its input in several processes: the input's loops divided by its own, and at least one. That may be a fraction, and is one if either never ran. Every step inside that input, subqueries included, shares the count, and the nearest Gather decides. A step that's inside no Gather's input has one process, even a subquery that's printed under the Gather itself.

**Totals.** A step's *work* is its time per loop times its loops. Its *clock* total is its work divided by its processes, rounded down to 0.001 ms. The switch chooses which of them is the step's *total* in the rules below. It never changes a row count or a verdict, or the total of a step that has one process.

**Own time** is a step's total less its inputs' and SubPlans', and less what's taken out of it for InitPlans and CTEs. If those come to more, the page shows the *discrepancy* and its likely cause, and the step has no time of its own.

**The ranking** has each step once, from the most own time to the least. The first is named as the slowest, if it took any time. The findings also list each discrepancy.

**An InitPlan's or a CTE's time** is spent inside the steps that wait for it, which are an InitPlan's readers or a CTE's scans. Its whole total is taken out exactly once.

- A step's *room* starts as its total less its inputs' and SubPlans'. Negative room counts as none.
- The total comes out of the waiting step with most room first, or the first in the report on a tie, and none gives more than its room. What's left over comes out of the step that the InitPlan or CTE is printed under, where it can show as a discrepancy.
- The InitPlans are taken in the report's order, and whatever is taken out of a step for one shrinks its room. CTEs come after them all, with the room that the InitPlans left.
- A *reader* is the step that the InitPlan is printed under, or any below that step and outside the InitPlan, whose details name its result. That's `$0` or `$1` for `InitPlan 1 (returns $0,$1)`, and `(InitPlan 1).col1`, with any column, for a plain `InitPlan 1`. `$10` isn't `$1`, and neither a `Worker` line nor text in single or double quotes names anything.
- A Gather works out such results before its workers start. So if a reader is inside a Gather's input, and the InitPlan isn't, that Gather is the reader instead. Of several such Gathers, it's the outermost.

**The time outside the steps** is the `Execution Time` less all own times by the clock, whichever way the switch is set. The findings tell of it just when the report is timed, and it's over a tenth of the `Execution Time`.

### Discarded rows

A step's discarded rows are the sum of its `Rows Removed by Filter`, `Rows Removed by Join Filter` and `Rows Removed by Index Recheck`. Such a detail is just those words, a colon and a whole number, which like any row count is at most 10^101. Any other detail counts for nothing, as does one that's indented under a `Worker` line, and neither is a reason to refuse a report. Discarded rows never change a verdict or a time.

A step is *wasteful* if it discarded at least 1,000 rows, and at least nine for each row that it gave. If any step is, "Where the time goes" names the wasteful one that discarded the most, or the first in the report on a tie. That comes right after the slowest step, or the sentence that says there's none.

### Blame

**Verdicts.** A step that never ran is never blamed. For any other, the *miss* is the ratio of its actual and expected rows, where less than a row a loop counts as one. The steps that *feed* it are its inputs and any CTE that it scans, and other subqueries feed nothing. They account for the product of their own misses in the same direction, up to the whole miss, and one that's unexpectedly empty accounts for an empty result. What's left is the step's own error. A step whose miss is bad gets one of these verdicts, and the findings list each one that's blamed.

| | Its own error is bad | It isn't |
|-|-|-|
| No step that feeds it was bad in that direction | starts here | adds up here |
| One was | grows here | inherited, and not blamed |

An error of exactly the tolerance is bad. So that rounding can't hide one, a ratio that's short of a whole number by one part in 10^14 or less is made whole.

**Tracing.** A step's error is said to come from just the blamed steps whose errors reach it, and each of those is said to spread to it. An inherited error always comes from some blamed step, and never from one that didn't run.

**Excuses.** A step isn't blamed if its count can't be compared with its estimate, and its miss then accounts for no other's. There are three such cases. In the last two, its own inputs feed the step above it.

- It was *stopped early*, as below, and gave too few rows.
- It was *read again*: it's a Sort or a Materialize under a merge join, and gave more rows a loop than its input did.
- It's *not counted*: it reports no rows, and is a BitmapAnd, a BitmapOr or a change to a table.

**Where a stop begins.** A Limit stops its input if it's *full*, which means that it gave at least its estimate, or if it ran more than once and gave over half its estimate. So does a merge join that gave over half its estimate, unless it gives that input's unmatched rows, as a left join does. These count as stopped too, if they gave at most a row a loop: a SubPlan or an InitPlan, the inner input of a semi or anti nested loop, and the outer input of an inner, semi or right hash join whose hash was empty. A step whose only loop gave nothing wasn't stopped.

**How far a stop passes.** It passes down from a step to its inputs, and not to its subqueries. It doesn't reach an input that an Append had gone on from, or the inner input of a plain Nested Loop, if that ran at least twice for each row that the join gave. Nor does it reach the input of these steps or their parallel forms, which read it all first:

- A Sort, Hash, Aggregate, HashAggregate, HashSetOp or Bitmap Heap Scan.
- A WindowAgg that has the detail `Window: w1 AS ()`, with any name for the window, if its input gave more rows a loop than it did.
- A MixedAggregate whose first `Group Key` detail is `Group Key: ()`.

**Stopped CTEs.** A CTE whose top step is an Insert, Update, Delete or Merge is never stopped, though a stop that begins inside it still counts. Any other CTE goes by its scans, and not by the step that it's printed under. It was stopped just when at least one scan of it ran, and every scan of it that ran was stopped, even one that's inside another CTE or needs no excuse itself. The step named as stopping it is the one that stopped the first of those scans in the report. The stop then passes down inside the CTE as any other does.

## Known limits

Most of these come from what a report doesn't say, and can give a misleading answer. The last four are about using the page.

- **Whether a step or a CTE was stopped early is a guess** from the operations and their counts, since a report never says so. It goes wrong in these ways:
  - Some steps are blamed for rows that nobody asked for: the input of a Limit that ran many times and gave half its estimate or less, the input of a WindowAgg that has a `Run Condition`, an inner input or a SubPlan that gave several rows a loop before its first match, the input of a Limit whose count the planner didn't know, as with `LIMIT $1` in a generic plan, and the other input of a merge join that fell short because one input did.
  - Some are let off though they ran to their end: the input of a Limit that gave its estimate but less than the query's limit, or that ran many times and was over half full but seldom full, a Hash under a stopped join, a subquery that had just one row, whichever input of a merge join ended first, and the inner input of a stopped nested loop that's a left, semi or anti join, or that found a match in most loops.
  - A stop passes through any window or mixed aggregate that the rule doesn't list, even one that read all its input, so a bad estimate under it is let off. Reports before PostgreSQL 18 have no `Window` detail, so there that goes for every window.
- **Some steps are blamed for a good estimate:** an Index Scan that a merge join reads again, an Append or a join whose inputs each expected one row and gave none, and at 2×, a parallel scan that fewer processes ran than were planned.
- **Some errors aren't traced.** An Append is blamed for the rows of partitions that never ran, and a WorkTable Scan for an error in the first part of its recursive CTE. A join that's 100 times over only inherits, even if one input was 100 times over and the other as far under. A tiny input of a BitmapOr can take the blame for an error in the heap scan above it.
- **Figures per loop are rounded,** and multiplying magnifies the rounding. Before PostgreSQL 18, 0.4 rows a loop is printed as 0, which also affects the rows that a step is said to keep. A `Rows Removed` count is a whole number, so under half a row a loop shows as none, however many loops there were.
- **If two CTEs under one step have the same name,** the first is taken for every scan of that name, both for its rows and for its time.
- **Which of a CTE's scans waited for it is a guess,** so one may be given another's time. A scan's room also leaves nothing for what's left over of another CTE that's printed under it, which can then show as a discrepancy.
- **Which step waited for an InitPlan is a guess.** Of several readers, one may be given another's time. A report may not show the reader at all: a step's output is only printed with `VERBOSE`, a Limit's count never is, and mail may break the name off a detail or off the InitPlan's heading. The step that really waited then keeps the time, which comes out of another reader or of the step that the InitPlan is printed under.
- **A prepared statement's `$1` can look like an InitPlan's,** so a step that only uses the parameter may be taken for a reader.
- **Clock is a guess that processes share their work evenly,** since a report doesn't say when each ran. When they don't, the steps inside show the average, and the wait for the slowest shows as the Gather's own time.
- **A SubPlan that several partitions share is printed once,** so its time shows as a discrepancy in that one, and as own time in the others.
- **A broken `Rows Removed` line is misread.** If mail breaks it, its count is lost, so another step or none may be named. If a terminal breaks it inside the count, the last digits are lost.
- **Some cuts aren't noticed.** A report is taken if every step still has the inputs that it needs, as when it's cut between an Append's inputs, before a SubPlan, or under an Incremental Sort or a WindowAgg. The step above then gets the lost steps' time and blame.
- **Two plans can look like one,** if the first is cut off before a step's figures, or if it has no footer and the second is an indented branch. A first plan that has words after its root's figures, and no arrow or footer, looks like a sentence above the second.
- **Words before the root, on its line, become part of its title,** so a Limit there isn't known and its input can be blamed. A plan of one step in psql's `\x` layout loses its discarded rows and its footer. A terminal that breaks a word of any step's title can hide its kind too.
- **A branch that's copied out of a plan can be misread.** If its first line loses its indent, the next sibling becomes its child. If it has the footer, the rest of the plan's time is told of as outside the steps.
- **One huge estimate can flatten the pipes** to hairlines, since the expected sizes set the scale too. The log scale still tells them apart.
- **A refusal can give the wrong advice.** A report that's refused for a break inside its figures may be told to "Run EXPLAIN with ANALYZE", which isn't the cause.
- **Some pastes and drops are lost.** Dropped text does nothing, and nor does a paste while the guide is open. A file that's dropped on the guide, or in the side margin of a wide window, opens in a new tab of the browser. Of several dropped files, only one is read, without a word.
- **The editor can lose a draft.** Undo of a replaced draft discards what was typed since, for good. If you paste a faulty report, type over it and press Escape, pasting it again brings back what you typed.
- **On a phone the findings are drawn above the drawing,** but Tab and a screen reader reach them after it.

## The code

The code is in site/src. Only session.stet and views/ have any state.

| Where | What it does |
|-|-|
| rules/reading/ | Turns a report's text into a plan. Start at report.stet. |
| rules/timing/ | Finds each step's own time. Start at timing.stet. |
| rules/blame/ | Judges the estimates, and traces their errors. Start at estimates.stet. |
| rules/ | Has the plan's types and what those three share. analysis.stet puts their results together. |
| drawing/ | Lays out the tree, and sizes the pipes. |
| words/ | Writes the sentences and the numbers. |
| session.stet | Holds which report is open, and which step is selected. |
| views/ | Shows it all. viewport.stet keeps the selected card in view. |
| samples/ | Has the sample reports. |
| testing/ | Has the reports and helpers that tests share. |

Claims stand beside the code that they're about, and the longer lemmas are in each folder's proofs/. Tests are filed by subject, beside the code: a rule's examples are in one file with the tests of what the page shows of it, as in blame/stops.tests, and its slow model is in another, as in blame/stops_model.tests. The scripts that open the built site are in test/, at the top of the project.

The page uses Stet's look, data_table, zoomable, code_view, uploads, icons, dialog, toasts, tooltips and shortcuts. It leaves out three parts that might have fitted:

- tree_view draws indented rows, which have no room for pipes between them.
- panes fill a fixed frame, while this page scrolls, and becomes one column on a phone.
- tabs are one row with one always selected, while the samples stand apart from your own plan, and none of them is selected while that's open.
