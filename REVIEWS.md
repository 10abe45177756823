# Reviews

## 2027-01-08, of b9b4c33

I pasted reports into the built site in Chromium. All were written by hand or generated, since PostgreSQL wouldn't start here. These showed no bug:

- 361 generated plans with Gathers, InitPlans, CTEs and SubPlans, some framed, quoted or broken by mail. Their own times, discrepancies, ranking and wasteful step matched a separate model of README.md's rules, under Clock and Work.
- Odd names and line ends, the largest counts, plans of 3,001 steps (under 4 s), and a condition of 1.3 MB (2 s).
- Pasting twice, Undo of a plan and of a draft, editing a sample, the keys, a phone's screen, and a report that's too large to keep, of which the page warns.

### Bugs, worst first

**1. Under a Limit, a bad estimate is let off though its rows were all read.** This is the plan for a page of results with a total, `SELECT *, count(*) OVER () FROM orders WHERE … LIMIT 20`:

    Limit  (cost=0.00..9.00 rows=20 width=8) (actual time=90.100..90.200 rows=20 loops=1)
      ->  WindowAgg  (cost=0.00..9.00 rows=500000 width=8) (actual time=90.100..90.200 rows=20 loops=1)
            Window: w1 AS ()
            ->  Seq Scan on orders  (cost=0.00..9.00 rows=500000 width=8) (actual time=0.100..89.000 rows=300 loops=1)

And this is for `GROUP BY ROLLUP (shop) LIMIT 10`:

    Limit  (cost=0.00..9.00 rows=10 width=8) (actual time=90.100..90.200 rows=10 loops=1)
      ->  MixedAggregate  (cost=0.00..9.00 rows=201 width=8) (actual time=90.100..90.200 rows=10 loops=1)
            Hash Key: shop
            Group Key: ()
            ->  Seq Scan on orders  (cost=0.00..9.00 rows=500000 width=8) (actual time=0.100..89.000 rows=300 loops=1)

- *The right answer:* in both, step 3 is "↓1,666× starts here". README.md says that a stop "doesn't reach the input of a step that reads it all first", and step 2 has to read every row before it can give one. The report shows that by its empty window or group, and by a first row that came after the scan's last. With a HashAggregate as step 2, the page does blame step 3.
- *What it did:* step 3 is "stopped early", and the findings say "No step is to blame for an error of 10× or more."

**2. A CTE's time is counted again as time "outside the steps".** This is `WITH gone AS (DELETE FROM t) SELECT 1`, whose CTE runs after the root has ended:

    Result  (cost=35.50..35.51 rows=1 width=4) (actual time=0.001..0.002 rows=1 loops=1)
      CTE gone
        ->  Delete on t  (cost=0.00..35.50 rows=0 width=0) (actual time=900.000..900.000 rows=0 loops=1)
              ->  Seq Scan on t  (cost=0.00..35.50 rows=5000 width=6) (actual time=0.010..100.000 rows=5000 loops=1)
    Execution Time: 900.200 ms

- *The right answer:* no finding about time outside the steps. Steps 2 and 3 account for 900 of the 900.2 ms.
- *What it did:* it gives step 2 800 ms and step 3 100 ms, and adds "Another 900 ms went outside the steps, as on starting up or on triggers." That makes 1,800 ms, beside "Ran in 900 ms", and sends the reader after a trigger that isn't there. The copied findings say so too.

### For the owner to decide

I saw each of these. They may be meant, or be more than a report can tell, but they could mislead. Rows are per loop, as expected → actual.

README.md's known limits don't have these:

1. **A Limit counts as full whenever it gave its estimate.** Take `LIMIT 1000` with a Limit of 12 → 37, over a Nested Loop of 12 → 37, whose outer scan is 50,000 → 40. The scan is "stopped early" and nothing is blamed. `LIMIT 37` would print the same.
2. **A merge join that falls short gets its other input blamed, and listed first.** With a join of 1,000 → 5 and an outer input of 1,000 → 5, an inner Index Scan of 1,000,000 → 6 is "↓166,666× starts here", though the join only stopped reading it.
3. **An Index Scan that a merge join reads again is blamed.** Under a join of 100,000 → 100,000, an inner scan of 1,000 → 99,901 is "↑99× starts here". Only a Sort or a Materialize is excused.
4. **A Hash can be called "stopped early",** though it's always built whole. Under a full Limit and a Hash Join, one of 5,000 → 20 isn't shown as inheriting its scan's error. The scan is still blamed.
5. **At 2×, a good parallel estimate is blamed if fewer processes ran the scan than were planned,** as under a Parallel Append (416,667 → 1,000,000 in one loop) or with `Workers Launched: 0`.
6. **Words before the root become its title, and the report is taken.** With "Here it is: Limit  (cost=…", the Limit isn't known, and its input is blamed. A one-step plan in psql's `\x` layout loses its discarded rows and its footer.

It does have these, and they're as it says:

7. **The wrong step is blamed:** the inner scan of a semi join that matched early (100,000 → 7), the input of a WindowAgg with a `Run Condition`, the input of a repeated Limit of 10 → 4, an Append whose partitions never ran, and a WorkTable Scan.
8. **An error is let off:** a hashed SubPlan of 50,000 → 1, the input of a repeated Limit of 10 → 6, and a join that's 100 times over while its inputs' errors cancel.
9. **Time goes to the wrong step.** If one process of three does an 899 ms scan, Clock names the Gather as the slowest, with 600 ms. A step also keeps or loses another's time if an InitPlan's reader isn't shown, a parameter looks like its result, or a CTE has two scans or a namesake.
10. **A report that's cut between an Append's inputs is taken without a warning,** and the Append is named as the slowest.
11. **Discarded rows can be lost or overstated.** If mail breaks the `Rows Removed` line, no step is named. A step that's printed with `rows=0 loops=100000` "Discards 100,000 rows to keep 0", though it may have kept 40,000.

## 2027-01-08, second review, of 3bd9429

The code hasn't changed since the review above, so I looked where it didn't, with the built site in Chromium. No report came from a running database, and what I say PostgreSQL prints is from my own knowledge. These showed no bug:

- An `auto_explain` log entry, CSV, a trigger's line, and PostgreSQL 18's fractions of a row, with their discarded rows and copied findings. psql's `wrapped` format was either refused or read right, at each width from 60 to 140.
- Dropped files with a byte order mark and CRLF, which are read, and in UTF-16 or Latin-1, which get a message.
- Sorting the ranking by its other columns, paging it, and then changing plans. Keys while the editor is open, and Undo of an edited plan followed by a reload.
- That the drawing shows the selected card, for wide, deep and bushy plans of about 30 steps, in five sizes of window.

### Bugs, worst first

**1. A line that's broken inside its estimate is taken, and the estimate loses its last digits.** This is a plan as it's copied from a terminal that breaks lines at 80 columns:

     Index Scan using orders_created_at_idx on orders  (cost=0.43..8620.00 rows=2500
    00 width=16) (actual time=0.031..400.000 rows=250000 loops=1)
     Execution Time: 410.000 ms

- *The right answer:* "estimate OK", as the page says of the unbroken line, since 250,000 rows were expected and given. A refusal that names line 1 would do too. README.md says that a broken step is joined again, or the report is refused.
- *What it did:* it takes the report with no warning, calls the scan "↑100× starts here", and says "Expected 2,500 rows, got 250,000."
- *How often:* I broke five reports at each width from 60 to 140. It refused 374, read 28 right, and misread 3. One is the sample "Idle branch", with psql's margin of one space, at 62 columns: step 3 has "Expected 410 rows" for 41,000.

**2. In a wide plan, the drawing misses the selected step, and can be blank.** This is a scan of 1,000 partitions, of which the last has a bad estimate. Paste what it prints, in a window of 1400 by 900:

    figures = "(cost=0.00..9.00 rows={} width=8) (actual time=0.001..{}.000 rows={} loops=1)".format
    print("Append ", figures(5000, 2000, 5495))
    for n in range(1, 1000): print(f"  ->  Seq Scan on p{n} ", figures(5, 1, 5))
    print("  ->  Seq Scan on latest ", figures(5, 1, 500))

- *The right answer:* the drawing opens on step 1001, which is blamed and selected, as it opens on the last step of 200 or 400 partitions. SPEC.md says that the tree is redrawn, and README.md that plans of 5,000 steps' width are opened and painted.
- *What it did:* the findings are right, but the frame is empty, with no card or pipe. It stays so after a reload, and for 13 presses of K. Selecting step 501 shows steps 507 to 511, and selecting 751 shows 761 to 765.
- *How wide:* it depends on the window. At 1400 by 900 no card is in view with 600 or 1,095 partitions either, though 730 is fine. At 390 by 844 none is in view with 365, which is a year of daily partitions, or with any of the six larger counts that I tried.

### For the owner to decide

I saw each of these, and neither README.md's known limits nor the review above has them. Rows are per loop, as expected → actual.

1. **A step is blamed for inputs of 1 → 0, and the page says "Nothing that feeds it accounts for that".** A lookup of one row in 12 partitions makes the Append "↓12× starts here", though its estimate is only their sum. A Nested Loop of 500 → 0 is "↓500× starts here" when its outer lookup found nothing and its inner input never ran. Both follow from counting less than a row as one.
2. **A tiny input of a BitmapOr can take the blame for the scan above it.** With index scans of 1 → 100 and 10,000 → 10,000, a Bitmap Heap Scan of 10 → 5,000 only "inherited" its error from the first. That one added 1% to the rows, so the error is really in the heap scan's filter.
3. **A Limit whose count the planner didn't know gets its input blamed.** For `LIMIT $1` in a generic plan, PostgreSQL expects a tenth of the rows. Under a Limit of 100,000 → 20, an Index Scan of 1,000,000 → 20 is "↓50,000× starts here", though it was only stopped.
4. **A SubPlan that several partitions share is printed once, and its time is counted again in the others.** With three scans of 301 ms and a SubPlan of 900 ms under the first, that one has a discrepancy of 599 ms. The other two keep 301 ms each as their own, with no warning, where they spent about 1 ms.
5. **A branch that's copied out of a plan can be misread.** If the copy begins at an arrow, and so loses that line's indent, the next sibling becomes its child: a Seq Scan of 100 ms gets a Hash as its input, and 40 ms of its own. If the copy has the footer, the rest of the plan's time "went outside the steps".
6. **One huge estimate flattens the pipes.** With a join of 10^12 → 1,000,000, pipes of 5 rows and of 1,000,000 are the same hairline on the default scale, since the expected size sets it.
7. **"Paste or drop a report anywhere on the page" has exceptions.** A file that's dropped in the side margin of a window 1,920 wide, or on the guide, opens in a new tab of the browser. Dropped text, and a paste while the guide is open, do nothing. Of two dropped files, one is read without a word.
8. **The editor can lose or swap a draft.** Undo of a replaced draft discards what was typed since, with no Undo of its own. If you paste a faulty report, put another in its place and press Escape, pasting the first again shows the second.
