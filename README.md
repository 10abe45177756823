# Query Plan Reader

Paste what PostgreSQL prints for `EXPLAIN ANALYZE`. The page redraws the plan with pipes as thick as the rows in them, names the step where the row estimates first went wrong, and ranks the steps by their own time. It has no server, and keeps a report only for as long as its tab is open.

It's written in Stet, whose pages are experimental. It has only been tried in Chromium.

    stet run --watch    # serves it, and prints its address
    stet release        # writes the site to site/dist

## Using it

- Open a sample, paste a report while the guide is closed, or drop one file on the page's panels. If it can't be read, an editor opens and says which line is at fault. An email's reply marks can stay, and so can psql's frame or pgAdmin's quotes if mail hasn't broken the lines. `TIMING OFF` is fine, but JSON, `COSTS OFF` and a plain `EXPLAIN` are refused.
- If something new replaces your plan, or what you had typed in the editor, Undo is offered for ten seconds. The known limits say where these fall short. A reload keeps your plan, but not the editor's text.
- Red steps introduce a bad estimate, and amber ones inherit one. You choose whether bad means 2, 10 or 100 times off.
- If a timed report has a step that ran in more than one process, a switch beside "Where the time goes" chooses between Clock and Work. The cards, the ranking and the findings all follow it, and the copied findings then say which was chosen. It starts at Clock, and lasts from plan to plan until a reload. A step that you've selected stays selected.
- "Where the time goes" also names the wasteful step that discarded the most rows, right after the slowest step or the sentence that says there's none. A selected step that discarded any rows shows them after "Actual".
- On a phone, the findings come above the drawing.
- Select a step to see the sums behind its figures, and where its error came from or spreads to. J and K move between steps, and ? opens a guide.
- When a plan opens or a step is selected, that step's whole card is brought into the drawing's frame, at a size that can be read. You can then move the drawing away by hand, and selecting the step again brings it back.
- A pipe's cross-section follows its rows, down to a hairline. You can have its width follow them instead, or use a log scale. An empty pipe is dashed, and ripples follow the selected step's error, except in a pipe that's more than about 37 cards long, where they'd be too slow to paint.

## The rules

**Reading.** If the page takes a report, every step in it is drawn once, under its own parent. Otherwise the page refuses it, and names the line. A step that mail has broken into as many as four lines is joined again. Wherever a step's figures are broken, even inside a word or a number as a terminal does it, they're either read as the unbroken line gives them, or the report is refused at one of that step's lines. A second plan is refused even if it's broken, cut off or short of figures, and so is a step that has run into the line before it.

**Sentences.** A line that quotes figures and goes on with more words is passed over, if it has no arrow and the plan's root, with no arrow either, comes after it. A line that ends with its figures, or with only punctuation after them, is taken for a step. So is one that has both groups of figures, if a footer's line such as `Execution Time` comes before the next root: that's a first plan with a note on it, and the report is refused there.

**Missing inputs.** A report that has no other fault is refused as perhaps cut off, at the first step that lacks an input. A Nested Loop, hash join or merge join of any kind needs two. A Hash, Sort, Limit, Materialize, Memoize, Unique, Gather, Gather Merge, Bitmap Heap Scan or any kind of Aggregate needs one. That includes their parallel forms, and steps that never ran. A subquery isn't an input.

**Workers.** A worker's lines, with its `JIT:` block, are details of the step that they stand under. They're shown when that step is selected, and never change any step's figures, verdict or rank. The `JIT:` block at a report's end belongs to no step. If mail broke a worker's line, the rest is known by its words, and is joined to it. Of any other broken detail, the step shows only what's indented under it.

**Loops.** Times, and actual, estimated and discarded rows, are multiplied by a step's loops before they're compared.

**Processes.** A Gather or Gather Merge runs its input in several processes: the input's loops divided by its own, and at least one. That may be a fraction, and is one if either never ran. Every step inside that input, subqueries included, shares the count, and the nearest Gather decides. A step that's inside no Gather's input has one process, even a subquery that's printed under the Gather itself. Workers' lines play no part.

**Totals.** A step's *work* is its time per loop times its loops. Its *clock* total is its work divided by its processes, rounded down to 0.001 ms. The switch chooses which of them is the step's *total* in the rules below. It never changes a row count or a verdict, or the total of a step that has one process.

**Own time** is a step's total less its inputs' and SubPlans', and less what's taken out of it for InitPlans and CTEs. If those come to more, the page shows the discrepancy and its likely cause, and ranks the step as having no time of its own. So no own time is negative, and all own times, less all discrepancies, come to the root's time. A selected step's sums show the multiplication by loops, any division by processes, and how much was taken out for which InitPlan or CTE.

**An InitPlan's time** is spent inside a step that reads its result, and its whole total is taken out exactly once.

- A *reader* is the step that the InitPlan is printed under, or any below that step and outside the InitPlan, whose details name its result. That's `$0` or `$1` for `InitPlan 1 (returns $0,$1)`, and `(InitPlan 1).col1`, with any column, for a plain `InitPlan 1`. `$10` isn't `$1`, and neither a `Worker` line nor text in single or double quotes names anything.
- A Gather works out such results before its workers start. So if a reader is inside a Gather's input, and the InitPlan isn't, that Gather is the reader instead. Of several such Gathers, it's the outermost.
- A step's *room* starts as its total less its inputs' and SubPlans', and shrinks by whatever is taken out for an InitPlan. Negative room counts as none.
- The InitPlans are taken in the report's order. Each one's total comes out of its readers: the one with most room first, or the first in the report on a tie, and none gives more than its room. What's left over comes out of the step that it's printed under, where it can show as a discrepancy.

**A CTE's time** is spent inside its scans, so it's taken out of theirs, as a child's is. CTEs come after all InitPlans, with the room that those left. The scan with most room goes first, or the first in the report on a tie, and none gives more than its room. Only what's left over comes out of the step that the CTE is printed under, where it can show as a discrepancy. With several scans this rule is a guess, since a report doesn't say which of them waited.

**The time outside the steps** is the `Execution Time` less all own times by the clock, whichever way the switch is set. The findings only tell of it in a timed report, and if it's over a tenth of the `Execution Time`.

**Discarded rows** are the sum of a step's `Rows Removed by Filter`, `Rows Removed by Join Filter` and `Rows Removed by Index Recheck`, times its loops, since PostgreSQL prints those per loop too. Such a detail is just those words, a colon and a whole number, which like any row count is at most 10^101. Any other detail counts for nothing, as does one that's indented under a `Worker` line, and neither is a reason to refuse a report.

A step is *wasteful* if it discarded at least 1,000 rows, and at least nine for each row that it gave. A step is named just when some step is wasteful: the wasteful one that discarded the most, or the first in the report on a tie. Discarded rows never change a verdict or a time.

**Blame.** A step that never ran is never blamed. For any other, the miss is the ratio of its actual and expected rows, where less than a row a loop counts as one. Its inputs account for the product of their own misses in the same direction, up to the whole miss, and an unexpectedly empty input accounts for an empty result. What's left is its own error. A step whose miss is bad gets one of these verdicts.

| | Its own error is bad | It isn't |
|-|-|-|
| No input was bad in that direction | starts here | adds up here |
| One was | grows here | inherited, and not blamed |

An error of exactly the tolerance is bad. So that rounding can't hide one, a ratio that's short of a whole number by one part in 10^14 or less is made whole.

A CTE feeds the scans that read it, even if they put its name in quotes, and other subqueries feed nothing.

**Excuses.** A step isn't blamed if its count can't be compared with its estimate, and its miss then accounts for no other's. There are three such cases. In the last two, its own inputs feed the step above it.

- It was *stopped early*, and gave too few rows. A full Limit stops its input, and so does one that ran more than once and gave over half its estimate, which is a guess that most of its loops were full. So does a merge join that gave over half its estimate, unless it gives that input's unmatched rows, as a left join does. These count as stopped too, if they gave at most a row a loop: a SubPlan or an InitPlan, the inner input of a semi or anti nested loop, and the outer input of an inner, semi or right hash join whose hash was empty. A step whose only loop gave nothing wasn't stopped.

  A stop passes down from a step to its inputs, and not to its subqueries. It doesn't reach the input of a step that reads it all first, or one that an Append had gone on from. Nor does it reach the inner input of a plain Nested Loop, if that ran at least twice for each row that the join gave.

  These steps *read all their input first*, as do their parallel forms:

  - A Sort, Hash, Aggregate, HashAggregate, HashSetOp or Bitmap Heap Scan.
  - A WindowAgg that has the detail `Window: w1 AS ()`, with any name for the window, if its input gave more rows a loop than it did.
  - A MixedAggregate whose first `Group Key` detail is `Group Key: ()`.

  A CTE whose top step is an Insert, Update, Delete or Merge is never stopped, though a stop that begins inside it still counts. Any other CTE goes by its scans, and not by the step that it's printed under. It was stopped just when at least one scan of it ran, and every scan of it that ran was stopped, even one that's inside another CTE or needs no excuse itself. The step named as stopping it is the one that stopped the first of those scans in the report. The stop then passes down inside the CTE as any other does. This rule is a guess, since a report never says that a step was stopped.
- It was *read again*: it's a Sort or a Materialize under a merge join, and gave more rows a loop than its input did.
- It's *not counted*: it reports no rows, and is a BitmapAnd, a BitmapOr or a change to a table.

## What's proved

The proofs say what an answer is, if one comes. That the code never panics or hangs is only tested. No rule above is left to a check at run time.

What a line's words mean is only tested: its figures, the kind of step in its title, and the names and counts in a step's details. So is all that the page draws and says.

**Reading.** These hold for any text, once it has been split into lines.

- No step is made up. Each comes from a line of its own, in the report's order, and all but the root have an arrow.
- No step is lost. In a report that's taken, every line that begins with an arrow and two spaces is a step. So is any other line that's recognized as one, unless it's the rest of a broken step or a sentence above the root.
- No line above the root has an arrow. If one has figures, it's recognized as a sentence, and the root has no arrow either. So the input of a step that was passed over is never made the root, if it begins with its arrow.
- A step keeps the title and figures that were read for it. No later line, not even a worker's, changes those or its parent.
- A step's lines are only joined if the first can't be read alone, and never more than four.
- A step is indented under its parent, and no step between them could be its parent instead. Each of those is in a branch of the parent that had already been ended, by a line with an arrow or by what looks like a subquery's heading.
- In a report that's taken, every join has two inputs or more, and every other step that needs an input has one.
- The page says that there's no plan just when no line has an arrow or figures, or ends partway through the `(cost=` that opens them. Any other refusal names a line that seems to begin a step. It only faults figures that can't be read from that line alone.

**Times.** These and the rest hold for every plan, once it has been read.

- A step's children are just the steps that have it as their parent, each once and in order. No step is given another's results.
- A step's rows and its work are its figures per loop times its loops.
- Each step has the processes that the rule gives, and its clock total is its work divided by them, rounded down.
- The switch never changes a row count or a verdict, or the total of a step that has one process. The rest of this list holds under both Clock and Work.
- An InitPlan's readers are just those that the rule gives, with a Gather in place of those inside it.
- An InitPlan's whole total is taken out exactly once: from its readers, in the order and up to the room that the rule gives, and the rest from the step that it's printed under.
- A CTE's whole total is taken out exactly once: from its scans, in the rule's order and up to the room that the InitPlans left, and the rest from the step that it's printed under.
- A step's own time is exactly its total, less its inputs' and SubPlans', and less the InitPlan and CTE times that are listed for it. It's never negative. The step has a discrepancy just when more is taken out than its total, and of just that much.
- Reading an InitPlan or scanning a CTE never gives a step a discrepancy by itself. One comes only from its inputs and SubPlans, or from time that's left over from an InitPlan or a CTE that's printed under it.
- All own times, less all discrepancies, come to the root's time.
- If time outside the steps is told of, it and all own times by the clock come to the `Execution Time`. It's told of just when the report is timed, and those own times leave over a tenth.
- The ranking has each step once, from the most own time to the least. The first is named as the slowest, if it took any time.

**Blame.** Rows are floating-point numbers, so these are about rounded products and ratios.

- A miss compares a step's actual and expected rows over its own loops. An estimate that's right for each loop has no error. If both figures are from 1 to 10^18, the miss is their ratio to within one part in 10^12, however many loops there were.
- Which steps feed which, how much of a miss they account for, and each step's verdict are as the rules above say.
- Steps are excused as the rules above say, but only with these two meanings, and either can let off a bad estimate.
  - A Limit is *full* if it gave at least its estimate, even if the query's limit was higher.
  - The steps that *read all their input first* are just those that the rule lists. Other windows and mixed aggregates can too, and a stop still passes through those.
- A CTE is never called stopped early if it changes a table, if none of its scans ran, or if one ran and wasn't stopped.
- If a CTE was scanned, and every scan that ran is called stopped early, the CTE isn't blamed for too few rows. That leaves out one that changes a table or gave no rows.
- A step that never ran is never blamed, and no other step's error is traced to it.
- A step isn't blamed if its miss is under the tolerance. Nor is it if a step that feeds it missed as far or further in the same direction, and has no excuse.
- A step's error is said to come from just the blamed steps whose errors reach it, and each of those is said to spread to it.
- Every bad miss that has no excuse is blamed, or is inherited from a step that's blamed. So if there's such a miss, some step is blamed.
- The findings list just the blamed steps and just the discrepancies, each once.

**Discarded rows.** These are floating-point numbers too.

- A step's discarded rows are the count that was read for it, times its loops.
- A step is named just when some step is wasteful. The one that's named is wasteful, no wasteful step discarded more, and no earlier wasteful one discarded as many.
- A wasteful step ran, and discarded more rows than it gave.
- Whatever counts were read, each step has the same verdict, total, own time and discrepancy. It's only tested that adding a `Rows Removed` line to a report changes none of those.

## What's only tested

- **That a good report is taken.** The proofs leave room to refuse one as badly indented, partly timed, cut off or a second plan, and don't say that a broken step is ever joined.
- **Reading a line:** splitting the text and removing frames, recognizing a step that has no arrow, telling a sentence from a step, finding where the root's line begins, putting broken lines together, and reading a title and its figures. So is telling a heading, a detail, a worker's line and the footer apart, and with that whether a step is a subquery and which step a detail belongs to.
- **Finding the operation in a title,** which the excuses depend on, telling from it whether a step is a Gather and how many inputs it needs, and that the excuses fit what a database really does.
- **That a scan's title is matched to the CTE that PostgreSQL meant.** The proofs take that to be the one of its name that's printed under the scan, or else before it, under the nearest step above it that has one.
- **Which results an InitPlan's heading gives, and which a step's details name,** and that a reader which gave no time is still listed.
- **Which details tell of discarded rows,** and adding up their counts for the step that they stand under, without a worker's.
- **That an error of exactly the tolerance survives rounding.**
- **The lesser figures:** shares of the time, the own error that's shown, the order of the blamed steps, and why a step ran so often.
- **All that the page draws and says,** with a discrepancy's likely cause, and when the switch is shown.

Generated plans are printed with workers, margins and broken lines, and are read back whole, damaged and two at a time, or are cut after each line. A step's figures are broken at every place and pair of places, and at any number of generated ones. Others have CTEs at any depth, whose excuses and times are compared with their scans', or are run by small models of a database, to see which steps were really stopped and how much work each did. Reports with Gathers, InitPlans and CTEs nested in any way are compared with a slow model of the rules for time, and of those for discarded rows. A script opens plans of 2,001 steps, with and without workers, of 500 levels, and of 1,000 CTEs that each scan the last, in the built site. It also times plans that are 5,000 steps wide until they're painted, against one in which nothing is wrong. Another times 5,000 scans that read one InitPlan, with and without a Gather, and a third times 5,000 wasteful scans. Each checks that the selected card is in the frame, and a fourth selects steps all over wide and deep plans, in five sizes of window. The samples and the tests' reports were written by hand, and none came from a running database.

    stet prove --thorough && stet test --thorough --scripts

## Known limits

Each of these can give a misleading answer.

- **Some steps are blamed for rows that nobody asked for:** the input of a Limit that ran many times and gave half its estimate or less, the input of a WindowAgg that has a `Run Condition`, an inner input or a SubPlan that gave several rows a loop before its first match, the input of a Limit whose count the planner didn't know, as with `LIMIT $1` in a generic plan, and the other input of a merge join that fell short because one input did.
- **Some are blamed for a good estimate:** an Index Scan that a merge join reads again, an Append or a join whose inputs each expected one row and gave none, and at 2×, a parallel scan that fewer processes ran than were planned.
- **Some are let off though they ran to their end:** the input of a Limit that gave its estimate but less than the query's limit, or that ran many times and was over half full but seldom full, a Hash under a stopped join, a subquery that had just one row, whichever input of a merge join ended first, and the inner input of a stopped nested loop that's a left, semi or anti join, or that found a match in most loops.
- **A stop passes through any other window or mixed aggregate,** even one that read all its input, so a bad estimate under it is let off. Reports before PostgreSQL 18 have no `Window` detail, so there that goes for every window.
- **Some errors aren't traced.** An Append is blamed for the rows of partitions that never ran, and a WorkTable Scan for an error in the first part of its recursive CTE. A join that's 100 times over only inherits, even if one input was 100 times over and the other as far under. A tiny input of a BitmapOr can take the blame for an error in the heap scan above it.
- **If two CTEs under one step have the same name,** the first is taken for every scan of that name, both for its rows and for its time.
- **Which of a CTE's scans waited for it is a guess,** so one may be given another's time. A scan's room also leaves nothing for what's left over of another CTE that's printed under it, which can then show as a discrepancy.
- **Clock is a guess that processes share their work evenly.** When they don't, the steps inside show the average, and the wait for the slowest shows as the Gather's own time.
- **Which step waited for an InitPlan is a guess.** Of several readers, one may be given another's time. A report may not show the reader at all: a step's output is only printed with `VERBOSE`, a Limit's count never is, and mail may break the name off a detail or off the InitPlan's heading. The step that really waited then keeps the time, which comes out of another reader or of the step that the InitPlan is printed under.
- **A SubPlan that several partitions share is printed once,** so its time shows as a discrepancy in that one, and as own time in the others.
- **A prepared statement's `$1` can look like an InitPlan's,** so a step that only uses the parameter may be taken for a reader.
- **Some discarded rows are missed.** If mail breaks a `Rows Removed` line, its count is lost, so another step or none may be named. If a terminal breaks it inside the count, the last digits are lost. PostgreSQL also prints that count as a whole number per loop, so under half a row a loop shows as none, however many loops there were. The same goes for the rows that a step is said to keep.
- **Some cuts aren't noticed.** A report is taken if every step still has the inputs that it needs, as when it's cut between an Append's inputs, before a SubPlan, or under an Incremental Sort or a WindowAgg. The step above then gets the lost steps' time and blame.
- **Words before the root, on its line, become part of its title,** so a Limit there isn't known and its input can be blamed. A plan of one step in psql's `\x` layout loses its discarded rows and its footer. A terminal that breaks a word of any step's title can hide its kind too.
- **A branch that's copied out of a plan can be misread.** If its first line loses its indent, the next sibling becomes its child. If it has the footer, the rest of the plan's time is told of as outside the steps.
- **One huge estimate can flatten the pipes** to hairlines, since the expected sizes set the scale too. The log scale still tells them apart.

These can lose what you give the page.

- **Pasting and dropping.** Dropped text does nothing, and nor does a paste while the guide is open. A file that's dropped on the guide, or in the side margin of a wide window, opens in a new tab of the browser. Of several dropped files, only one is read, without a word.
- **The editor's draft.** Undo of a replaced draft discards what was typed since, for good. If you paste a faulty report, type over it and press Escape, pasting it again brings back what you typed.

These can make the page harder to follow.

- **On a phone** the findings are drawn above the drawing, but Tab and a screen reader reach them after it.
- **A refusal's advice can be wrong.** A report that's refused for a break inside its figures may be told to "Run EXPLAIN with ANALYZE", which isn't the cause.

## What a report can't tell

- It never says that a step was stopped early, so that's a guess from the operations and their counts. The known limits say where it goes wrong.
- Two plans can look like one, if the first is cut off before a step's figures, or if it has no footer and the second is an indented branch. A first plan that has words after its root's figures, and no arrow or footer, looks like a sentence above the second.
- It rounds its figures per loop, and multiplying magnifies the rounding. Before PostgreSQL 18, 0.4 rows a loop is printed as 0.
- It doesn't say when each process ran, or which step waited for an InitPlan. The known limits say where those guesses go wrong.

## The code

In site/src, rules/ reads and judges a plan, drawing/ lays it out, and words/ has the sentences. None of those has any state. Claims stand beside the code that they're about, and the longer lemmas are in rules/proofs/. session.stet holds what's open, and views/ shows it.

It uses Stet's look, data_table, zoomable, code_view, uploads, icons, dialog, toasts, tooltips and shortcuts. It leaves out three parts that might have fitted:

- tree_view draws indented rows, which have no room for pipes between them.
- panes fill a fixed frame, while this page scrolls, and becomes one column on a phone.
- tabs are one row with one always selected, while the samples stand apart from your own plan, and none of them is selected while that's open.
