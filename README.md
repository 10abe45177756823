# Query Plan Reader

Paste what PostgreSQL prints for `EXPLAIN ANALYZE`. The page redraws the plan with pipes as thick as the rows in them, names the step where the row estimates first went wrong, and ranks the steps by their own time. It has no server, and keeps a report only for as long as its tab is open.

It's written in Stet, whose pages are experimental. It has only been tried in Chromium.

    stet run --watch    # serves it, and prints its address
    stet release        # writes the site to site/dist

## Using it

- Open a sample, or paste or drop a report anywhere on the page. If it can't be read, an editor opens and says which line is at fault. psql's frame, pgAdmin's quotes and an email's reply marks can stay. `TIMING OFF` is fine, but JSON, `COSTS OFF` and a plain `EXPLAIN` are refused.
- Red steps introduce a bad estimate, and amber ones inherit one. You choose whether bad means 2, 10 or 100 times off.
- Select a step to see the sums behind its figures, and where its error came from or spreads to. J and K move between steps, and ? opens a guide.
- A pipe's cross-section follows its rows, down to a hairline. You can have its width follow them instead, or use a log scale.

## The rules

**Reading.** If the page takes a report, every step in it is drawn once, under its own parent. Otherwise the page refuses it, and names the line. A step that mail has broken into as many as four lines is joined again. A second plan is refused even if it's broken, cut off or short of figures, and so is a step that has run into the line before it.

**Workers.** A worker's lines, with its `JIT:` block, are details of the step that they stand under. They're shown when that step is selected, and never change any step's figures, verdict or rank. The `JIT:` block at a report's end belongs to no step. If mail broke a worker's line, the rest is known by its words, and is joined to it. Of any other broken detail, the step shows only what's indented under it.

**Loops.** Times, actual rows and estimated rows are multiplied by a step's loops before they're compared.

**Own time** is a step's total less its children's. If theirs is larger, the page shows the discrepancy and its likely cause, and ranks the step as having no time of its own.

**Blame.** A step that never ran is never blamed. For any other, the miss is the ratio of its actual and expected rows, where less than a row a loop counts as one. Its inputs account for the product of their own misses in the same direction, and an unexpectedly empty input accounts for an empty result. What's left is its own error. A step whose miss is bad gets one of these verdicts.

| | Its own error is bad | It isn't |
|-|-|-|
| No input was bad in that direction | starts here | adds up here |
| One was | grows here | inherited, and not blamed |

A CTE feeds the scans that read it, and other subqueries feed nothing. A step isn't blamed if its count can't be compared with its estimate, as when a Limit stopped it early.

## What's proved

Each time the reader starts on a line that it recognizes as a step, it adds one or refuses the report. Which lines it skips, as coming before the plan or as the rest of a broken step, is only tested. No later line, a worker's included, changes a step's figures or its parent.

These hold for every plan, once it has been read.

- A step's totals are its figures per loop times its loops.
- Its own time is exactly its total less its children's, and is never negative. It has a discrepancy just when theirs is larger, and of just that much.
- All own times, less all discrepancies, come to the root's time.
- The ranking has each step once, from the most own time to the least.
- A step that never ran is never blamed, nor named as the source of another's error. Nor is a step blamed if its miss is within the tolerance.
- Given a step's miss and its inputs' misses, a bad one with no bad input in its direction is always blamed. It's called inherited just when there is such an input and the error that's left isn't bad.

## What's only tested

The rest of reading a report, such as recognizing a step, joining broken lines, and finding a step's parent and whether it's a subquery; working out a miss, and how much of it the inputs account for; deciding which steps feed which, and which are excused; tracing an error to where it began; and all that the page draws and says. Generated plans are printed with workers, margins and broken lines, and are read back whole, damaged and two at a time. A script opens plans of 2,001 steps, with and without workers, and of 500 levels in the built site. The samples and the tests' reports were written by hand, and none came from a running database.

    stet prove --thorough && stet test --thorough --scripts

## What a report can't tell

- It never says that a step was stopped early, so that's a guess from the operations and their counts.
- Two plans can look like one, if the first is cut off before a step's figures, or if it has no footer and the second is an indented branch.
- It rounds its figures per loop, and multiplying magnifies the rounding. Before PostgreSQL 18, 0.4 rows a loop is printed as 0.
- Parallel workers count as loops, so their times add up to more than the clock showed. A CTE's or an InitPlan's time is also counted in the step that reads it. The page doesn't adjust for either.

## The code

In site/src, rules/ reads and judges a plan, drawing/ lays it out, and words/ has the sentences. None of those has any state. session.stet holds what's open, and views/ shows it.

It uses Stet's look, data_table, zoomable, code_view, uploads, icons, dialog, toasts, tooltips and shortcuts. It leaves out three parts that might have fitted:

- tree_view draws indented rows, which have no room for pipes between them.
- panes fill a fixed frame, while this page scrolls, and becomes one column on a phone.
- tabs are one row with one always selected, while the samples stand apart from your own plan, and none of them is selected while that's open.
