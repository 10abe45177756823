// Reads back what the page makes of a plan that has a CTE.
import test_tabs { css, open_tab }
import ../testing/page { enter, time_working }
import ../testing/reports { chained_ctes, deleting_cte, one_scan, two_scans }

with test_tabs

const sorted_cte = """
  Limit  (cost=29200.00..29200.03 rows=10 width=24) (actual time=902.900..903.000 rows=10 loops=1)
    CTE recent
      ->  Hash Join  (cost=6.50..25000.00 rows=100000 width=24) (actual time=20.000..900.000 rows=50 loops=1)
            Hash Cond: (orders.shop_id = shops.id)
            ->  Seq Scan on orders  (cost=0.00..24700.00 rows=100000 width=16) (actual time=17.000..880.000 rows=50 loops=1)
                  Filter: (state = 'open'::text)
                  Rows Removed by Filter: 999950
            ->  Hash  (cost=4.00..4.00 rows=200 width=16) (actual time=2.000..2.000 rows=200 loops=1)
                  ->  Seq Scan on shops  (cost=0.00..4.00 rows=200 width=16) (actual time=0.010..1.000 rows=200 loops=1)
    ->  Sort  (cost=4200.00..4450.00 rows=100000 width=24) (actual time=901.900..902.000 rows=10 loops=1)
          Sort Key: recent.total DESC
          ->  CTE Scan on recent  (cost=0.00..2000.00 rows=100000 width=24) (actual time=20.010..901.000 rows=50 loops=1)
  """

const limited_cte = """
  Aggregate  (cost=24700.33..24700.34 rows=1 width=8) (actual time=3.990..4.000 rows=1 loops=1)
    CTE recent
      ->  Seq Scan on orders  (cost=0.00..24700.00 rows=100000 width=16) (actual time=0.010..1.000 rows=10 loops=1)
    ->  Limit  (cost=0.00..0.20 rows=10 width=16) (actual time=0.030..3.000 rows=10 loops=1)
          ->  CTE Scan on recent  (cost=0.00..2000.00 rows=100000 width=16) (actual time=0.020..2.000 rows=10 loops=1)
  """

test "a CTE that a Sort read to its end is where the error starts, even under a Limit" {
  tab = open_tab("/")
  enter(tab, sorted_cte)
  expect tab.texts(css(".step-card .verdict")) == [
    "estimate OK",
    "↓2,000× inherited",
    "↓2,000× starts here",
    "estimate OK",
    "estimate OK",
    "stopped early",
    "↓2,000× inherited",
  ]
  expect tab.texts(css(".culprits .ordinal")) == ["3"]
  expect tab.texts(css(".row-working .related .ordinal")) == ["7", "2"]
  tab.click("Step 6: Sort")
  expect tab.has_text(css(".row-working"), "Step 1 seems to have stopped asking for rows.")
}

test "a CTE whose scan was stopped isn't blamed, and names the Limit that's printed after it" {
  tab = open_tab("/")
  enter(tab, limited_cte)
  expect tab.texts(css(".step-card .verdict"))
    == ["estimate OK", "stopped early", "estimate OK", "stopped early"]
  expect tab.is_visible("No step is to blame for an error of 10× or more.")
  for step in ["Step 2: Seq Scan on orders", "Step 4: CTE Scan on recent"] {
    tab.click(step)
    expect tab.has_text(css(".row-working"), "Step 3 seems to have stopped asking for rows.")
  }
}

test "an error in a CTE that changes a table is found, even under a Limit" {
  tab = open_tab("/")
  enter(tab, deleting_cte)
  expect tab.texts(css(".step-card .verdict"))
    == ["estimate OK", "↓2,000× inherited", "↓2,000× starts here", "stopped early"]
}

test "the cards, the ranking and the findings all leave a CTE's time out of its scan's" {
  tab = open_tab("/")
  enter(tab, one_scan)
  expect tab.texts(css(".step-card .time")) == ["10.0 ms", "1.00 s", "10.0 ms"]
  expect tab.texts(css(".ranking .ordinal")) == ["2", "1", "3"]
  expect tab.texts(css(".ranking .share")) == ["98%", "<1%", "<1%"]
  tab.click("Copy findings")
  expect tab.copied() == """
    Where estimates go wrong
    No step is to blame for an error of 10× or more.

    Where the time goes
    - Step 2: Seq Scan on orders. 1.00 s in 1 loop, 98% of all own time.
    """
}

test "a step's sums show how much was taken out for which CTE" {
  tab = open_tab("/")
  enter(tab, one_scan)
  expect time_working(tab, "Step 3: CTE Scan on c") == [
    "Total | 1,010.000 ms × 1 loop | 1,010.000 ms",
    "CTE c | waited for step 2 | 1,000.000 ms",
    "Own |  | 10.000 ms",
  ]
  expect time_working(tab, "Step 1: Aggregate") == [
    "Total | 1,020.000 ms × 1 loop | 1,020.000 ms",
    "Children | apart from CTEs | 1,010.000 ms",
    "Own |  | 10.000 ms",
  ]
  enter(tab, two_scans)
  expect time_working(tab, "Step 4: Hash") == [
    "Total | 1,030.000 ms × 1 loop | 1,030.000 ms",
    "Children |  | 1,010.000 ms",
    "Own |  | 20.000 ms",
  ]
  expect time_working(tab, "Step 3: CTE Scan on c a") == [
    "Total | 50.000 ms × 1 loop | 50.000 ms",
    "CTE c | waited for step 2 | 0.000 ms",
    "Own |  | 50.000 ms",
  ]
  enter(tab, chained_ctes)
  expect time_working(tab, "Step 1: CTE Scan on b") == [
    "Total | 950.000 ms × 1 loop | 950.000 ms",
    "CTE b | waited for step 3 | 900.000 ms",
    "Own |  | 50.000 ms",
  ]
}

test "what's left of a CTE's time is shown under its name, and explains a discrepancy" {
  tab = open_tab("/")
  enter(tab, deleting_cte)
  expect time_working(tab, "Step 1: Limit") == [
    "Total | 1.000 ms × 1 loop | 1.000 ms",
    "Children | apart from CTEs | 0.900 ms",
    "CTE gone | left over from step 2 | 4.100 ms",
    "Discrepancy |  | 4.000 ms",
  ]
  expect tab.has_text(css(".time-working"), "The CTE took longer than its scans had room for")
  expect tab.texts(css(".time-sinks p")).last()
    == "Its children, with the CTE time that's counted here, report 4.00 ms more than it does."
}

test "a CTE's long name doesn't push the sums out of sight" {
  tab = open_tab("/")
  enter(tab, deleting_cte.replace("gone", "orders_that_were_never_paid_for_by_region_and_day"))
  tab.click("Step 1: Limit")
  expect not tab.overflows_horizontally(css(".time-working"))
}
