// Reads back what the page makes of a plan that has both a CTE and a Limit.
import test_tabs { css, open_tab }
import ./pasting { enter }

with test_tabs

const sorted_cte = """
  Limit  (cost=29200.00..29200.03 rows=10 width=24) (actual time=902.900..903.000 rows=10 loops=1)
    CTE recent
      ->  Hash Join  (cost=6.50..25000.00 rows=100000 width=24) (actual time=20.000..900.000 rows=50 loops=1)
            Hash Cond: (orders.shop_id = shops.id)
            ->  Seq Scan on orders  (cost=0.00..24700.00 rows=100000 width=16) (actual time=17.000..880.000 rows=50 loops=1)
                  Filter: (state = 'open'::text)
                  Rows Removed by Filter: 999950
            ->  Hash  (cost=4.00..4.00 rows=200 width=16) (actual time=2.000..2.000 rows=200 loops=1)
                  ->  Seq Scan on shops  (cost=0.00..4.00 rows=200 width=16) (actual time=0.010..1.000 rows=200 loops=1)
    ->  Sort  (cost=4200.00..4450.00 rows=100000 width=24) (actual time=901.900..902.000 rows=10 loops=1)
          Sort Key: recent.total DESC
          ->  CTE Scan on recent  (cost=0.00..2000.00 rows=100000 width=24) (actual time=20.010..901.000 rows=50 loops=1)
  """

const limited_cte = """
  Aggregate  (cost=24700.33..24700.34 rows=1 width=8) (actual time=3.990..4.000 rows=1 loops=1)
    CTE recent
      ->  Seq Scan on orders  (cost=0.00..24700.00 rows=100000 width=16) (actual time=0.010..1.000 rows=10 loops=1)
    ->  Limit  (cost=0.00..0.20 rows=10 width=16) (actual time=0.030..3.000 rows=10 loops=1)
          ->  CTE Scan on recent  (cost=0.00..2000.00 rows=100000 width=16) (actual time=0.020..2.000 rows=10 loops=1)
  """

test "a CTE that a Sort read to its end is where the error starts, even under a Limit" {
  tab = open_tab("/")
  enter(tab, sorted_cte)
  expect tab.texts(css(".step-card .verdict")) == [
    "estimate OK",
    "↓2,000× inherited",
    "↓2,000× starts here",
    "estimate OK",
    "estimate OK",
    "stopped early",
    "↓2,000× inherited",
  ]
  expect tab.texts(css(".culprits .ordinal")) == ["3"]
  expect tab.texts(css(".row-working .related .ordinal")) == ["7", "2"]
  tab.click("Step 6: Sort")
  expect tab.has_text(css(".row-working"), "Step 1 seems to have stopped asking for rows.")
}

test "a CTE whose scan was stopped isn't blamed, and names the Limit that's printed after it" {
  tab = open_tab("/")
  enter(tab, limited_cte)
  expect tab.texts(css(".step-card .verdict"))
    == ["estimate OK", "stopped early", "estimate OK", "stopped early"]
  expect tab.is_visible("No step is to blame for an error of 10× or more.")
  for step in ["Step 2: Seq Scan on orders", "Step 4: CTE Scan on recent"] {
    tab.click(step)
    expect tab.has_text(css(".row-working"), "Step 3 seems to have stopped asking for rows.")
  }
}
