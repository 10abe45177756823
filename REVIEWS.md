# Reviews

## 2027-01-08, of b9b4c33

I pasted reports into the built site in Chromium. All were written by hand or generated, since PostgreSQL wouldn't start here. These showed no bug:

- 361 generated plans with Gathers, InitPlans, CTEs and SubPlans, some framed, quoted or broken by mail. Their own times, discrepancies, ranking and wasteful step matched a separate model of README.md's rules, under Clock and Work.
- Odd names and line ends, the largest counts, plans of 3,001 steps (under 4 s), and a condition of 1.3 MB (2 s).
- Pasting twice, Undo of a plan and of a draft, editing a sample, the keys, a phone's screen, and a report that's too large to keep, of which the page warns.

### Bugs, worst first

**1. Under a Limit, a bad estimate is let off though its rows were all read.** This is the plan for a page of results with a total, `SELECT *, count(*) OVER () FROM orders WHERE … LIMIT 20`:

    Limit  (cost=0.00..9.00 rows=20 width=8) (actual time=90.100..90.200 rows=20 loops=1)
      ->  WindowAgg  (cost=0.00..9.00 rows=500000 width=8) (actual time=90.100..90.200 rows=20 loops=1)
            Window: w1 AS ()
            ->  Seq Scan on orders  (cost=0.00..9.00 rows=500000 width=8) (actual time=0.100..89.000 rows=300 loops=1)

And this is for `GROUP BY ROLLUP (shop) LIMIT 10`:

    Limit  (cost=0.00..9.00 rows=10 width=8) (actual time=90.100..90.200 rows=10 loops=1)
      ->  MixedAggregate  (cost=0.00..9.00 rows=201 width=8) (actual time=90.100..90.200 rows=10 loops=1)
            Hash Key: shop
            Group Key: ()
            ->  Seq Scan on orders  (cost=0.00..9.00 rows=500000 width=8) (actual time=0.100..89.000 rows=300 loops=1)

- *The right answer:* in both, step 3 is "↓1,666× starts here". README.md says that a stop "doesn't reach the input of a step that reads it all first", and step 2 has to read every row before it can give one. The report shows that by its empty window or group, and by a first row that came after the scan's last. With a HashAggregate as step 2, the page does blame step 3.
- *What it did:* step 3 is "stopped early", and the findings say "No step is to blame for an error of 10× or more."

**2. A CTE's time is counted again as time "outside the steps".** This is `WITH gone AS (DELETE FROM t) SELECT 1`, whose CTE runs after the root has ended:

    Result  (cost=35.50..35.51 rows=1 width=4) (actual time=0.001..0.002 rows=1 loops=1)
      CTE gone
        ->  Delete on t  (cost=0.00..35.50 rows=0 width=0) (actual time=900.000..900.000 rows=0 loops=1)
              ->  Seq Scan on t  (cost=0.00..35.50 rows=5000 width=6) (actual time=0.010..100.000 rows=5000 loops=1)
    Execution Time: 900.200 ms

- *The right answer:* no finding about time outside the steps. Steps 2 and 3 account for 900 of the 900.2 ms.
- *What it did:* it gives step 2 800 ms and step 3 100 ms, and adds "Another 900 ms went outside the steps, as on starting up or on triggers." That makes 1,800 ms, beside "Ran in 900 ms", and sends the reader after a trigger that isn't there. The copied findings say so too.

### For the owner to decide

I saw each of these. They may be meant, or be more than a report can tell, but they could mislead. Rows are per loop, as expected → actual.

README.md's known limits don't have these:

1. **A Limit counts as full whenever it gave its estimate.** Take `LIMIT 1000` with a Limit of 12 → 37, over a Nested Loop of 12 → 37, whose outer scan is 50,000 → 40. The scan is "stopped early" and nothing is blamed. `LIMIT 37` would print the same.
2. **A merge join that falls short gets its other input blamed, and listed first.** With a join of 1,000 → 5 and an outer input of 1,000 → 5, an inner Index Scan of 1,000,000 → 6 is "↓166,666× starts here", though the join only stopped reading it.
3. **An Index Scan that a merge join reads again is blamed.** Under a join of 100,000 → 100,000, an inner scan of 1,000 → 99,901 is "↑99× starts here". Only a Sort or a Materialize is excused.
4. **A Hash can be called "stopped early",** though it's always built whole. Under a full Limit and a Hash Join, one of 5,000 → 20 isn't shown as inheriting its scan's error. The scan is still blamed.
5. **At 2×, a good parallel estimate is blamed if fewer processes ran the scan than were planned,** as under a Parallel Append (416,667 → 1,000,000 in one loop) or with `Workers Launched: 0`.
6. **Words before the root become its title, and the report is taken.** With "Here it is: Limit  (cost=…", the Limit isn't known, and its input is blamed. A one-step plan in psql's `\x` layout loses its discarded rows and its footer.

It does have these, and they're as it says:

7. **The wrong step is blamed:** the inner scan of a semi join that matched early (100,000 → 7), the input of a WindowAgg with a `Run Condition`, the input of a repeated Limit of 10 → 4, an Append whose partitions never ran, and a WorkTable Scan.
8. **An error is let off:** a hashed SubPlan of 50,000 → 1, the input of a repeated Limit of 10 → 6, and a join that's 100 times over while its inputs' errors cancel.
9. **Time goes to the wrong step.** If one process of three does an 899 ms scan, Clock names the Gather as the slowest, with 600 ms. A step also keeps or loses another's time if an InitPlan's reader isn't shown, a parameter looks like its result, or a CTE has two scans or a namesake.
10. **A report that's cut between an Append's inputs is taken without a warning,** and the Append is named as the slowest.
11. **Discarded rows can be lost or overstated.** If mail breaks the `Rows Removed` line, no step is named. A step that's printed with `rows=0 loops=100000` "Discards 100,000 rows to keep 0", though it may have kept 40,000.
