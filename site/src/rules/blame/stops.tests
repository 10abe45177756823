// Which steps count as stopped early, and what that does to the blame. stops_model.tests tries the
// same rules on generated plans.
import test_tabs { BrowserTab, css, open_tab }
import ../../testing/analyses { excuses_in }
import ../../testing/page { enter }
import ../../testing/reports { deleting_cte, page_with_total, top_rows }
import ../../testing/sketch { sketch }
import ../reading/report { read_report }
import ./estimates { assess }
import ./excuses { Excuse }

// Where a stop begins, and how far it passes.

test "a full limit stops the steps under it, as far as a sort" {
  expect excuses_in("""
    Limit: 10 10
      Nested Loop: 9000 10
        Sort: 9000 10
          Seq Scan: 9000 30
        Index Scan: 1 50 10
    """)
    == [none, :stopped(0), :stopped(0), none, none]
}

test "a limit that wasn't reached stops nothing" {
  expect excuses_in("Limit: 10 3\n  Seq Scan: 9000 3") == [none, none]
}

test "a step whose only loop gave nothing wasn't stopped, and nor were those under it" {
  expect excuses_in("""
    Limit: 10 10
      Append: 18000 10
        Subquery Scan: 9000 0
          Seq Scan: 9000 3
        Seq Scan: 9000 10
    """)
    == [none, :stopped(0), none, none, :stopped(0)]
}

test "a semi join stops only its inner input" {
  expect excuses_in("""
    Nested Loop Semi Join: 1 1
      Seq Scan: 500 1
      Seq Scan: 500 1
    """)
    == [none, none, :stopped(0)]
}

test "a subquery may stop at its first row, but not before it" {
  expect excuses_in("Result: 1 1\n  InitPlan 1\n    Seq Scan: 500 1") == [none, :stopped(0)]
  expect excuses_in("Result: 1 1\n  InitPlan 1\n    Seq Scan: 500 0") == [none, none]
  expect excuses_in("Result: 1 1\n  SubPlan 1\n    Seq Scan: 500 2") == [none, none]
}

test "an empty hash stops the other input, and isn't excused itself" {
  expect excuses_in("""
    Hash Join: 700 0
      Seq Scan: 9000 1
      Hash: 80 0
    """)
    == [none, :stopped(0), none]
}

test "a stop doesn't pass a HashSetOp, whatever it's for" {
  expect excuses_in("""
    Limit: 10 10
      HashSetOp {each("Except", "Except All", "Intersect", "Intersect All")}: 200 10
        Append: 100200 250
    """)
    == [none, :stopped(0), none]
}

test "a subquery isn't stopped with the step that it's printed under" {
  expect excuses_in("""
    Limit: 10 10
      Seq Scan: 50000 10
        {each("SubPlan 1", "InitPlan 1")}
          Seq Scan: 100000 50
    """)
    == [none, :stopped(0), none]
}

test "an Append has finished an input once it goes on to a later one" {
  expect excuses_in("""
    Limit: 10 10
      Append: 27000 10
        Seq Scan: 9000 3
        Seq Scan: 9000 7
        Seq Scan: 9000 never
    """)
    == [none, :stopped(0), none, :stopped(0), none]
}

test "inputs that are read side by side, or in different loops, may all be stopped" {
  (append, scan, loops) = each(
    ("Parallel Append", "Parallel Seq Scan", 1),
    ("Merge Append", "Index Scan", 1),
    ("Append", "Async Foreign Scan", 1),
    ("Append", "Index Scan", 2),
  )
  expect excuses_in("""
    Limit: 10 10 {loops}
      {append}: 18000 10 {loops}
        {scan}: 9000 3
        {scan}: 9000 7
    """)
    == [none, :stopped(0), :stopped(0), :stopped(0)]
}

test "a stop doesn't excuse an inner scan whose loops mostly found no match" {
  (loops, excuse) = each((5000, none), (20, none), (19, some(Excuse.stopped(0))))
  expect excuses_in("""
    Limit: 10 10
      Nested Loop: 9000000 10
        Index Scan: 9000 {loops}
        Index Scan: 1000 1 {loops}
    """)
    == [none, :stopped(0), :stopped(0), excuse]
}

test "a merge join doesn't stop an input whose unmatched rows it gives" {
  (join, stopped) = each(
    ("Merge Semi Join", [true, true]),
    ("Merge Left Join", [false, true]),
    ("Merge Anti Join", [false, true]),
    ("Merge Right Join", [true, false]),
    ("Merge Right Anti Join", [true, false]),
    ("Merge Full Join", [false, false]),
  )
  found = excuses_in("{join}: 40 40\n  Index Scan: 9000 40\n  Index Scan: 9000 40")
  expect found[1..].map(excuse => excuse is not none) == stopped
}

test "an empty hash stops the outer input, unless the join gives its unmatched rows" {
  kind = each("", "Semi ", "Right ", "Right Semi ", "Right Anti ", "Left ", "Anti ", "Full ")
  outer =
    excuses_in("{each("", "Parallel ")}Hash {kind}Join: 700 0\n  Seq Scan: 9000 1\n  Hash: 80 0")[1]
  expect (outer is none) == (kind is "Left " | "Anti " | "Full ")
}

// A Limit that runs once for each group, as in a query for each shop's five latest orders.

test "a Limit that isn't full in every loop still stops its scan" {
  found = assess(read_report(top_rows).plan, 10.0)
  expect found[3].excuse == :stopped(2)
  expect found.map(it => it.verdict) == [:sound, :sound, :sound, :excused]
}

test "a Limit that gave half its estimate or less stops nothing" {
  (per_loop, total) = each(("2", "2000"), ("2.50", "2500"))
  text = top_rows.replace("rows=4 ", "rows={per_loop} ").replace("rows=4000 ", "rows={total} ")
  expect assess(read_report(text).plan, 10.0).map(it => it.verdict)
    == [:sound, :sound, :sound, :starts]
}

test "a Limit that ran once has to be full" {
  (loops, verdict) = each((1, "starts"), (2, "excused"))
  expect assess(sketch("Limit: 5 4 {loops}\n  Index Scan: 500 4 {loops}"), 10.0)[1].verdict.name
    == verdict
}

test "a scan that ran out in every loop is let off too, if it over half filled the Limit" {
  expect assess(sketch("Limit: 3 2 6\n  Index Scan: 1000 2 6"), 10.0)[1].excuse == :stopped(0)
}

// Windows and rollups, on the page.

fn shown_verdicts(tab: BrowserTab, report: Str) -> List<Text> {
  enter(tab, report)
  tab.texts(css(".step-card .verdict"))
}

test "a stop doesn't pass a window over all rows, once it has read more than it gave"
    with test_tabs {
  tab = open_tab("/")
  for (detail, rows, verdict) in [
    ("Window: w1 AS ()", 300, "↓1,666× starts here"),
    ("Window: totals AS ()", 21, "↓23,809× starts here"),
    (`Window: "All rows: AS (x)" AS ()`, 300, "↓1,666× starts here"),
    ("Window: w1 AS ()", 20, "stopped early"),
    ("Window: w1 AS (PARTITION BY shop)", 300, "stopped early"),
    ("Window: w1 AS (ORDER BY random())", 300, "stopped early"),
    ("", 300, "stopped early"),
  ] {
    report = page_with_total.replace("Window: w1 AS ()", detail).replace("rows=300", "rows={rows}")
    expect shown_verdicts(tab, report) == ["estimate OK", "stopped early", verdict]
  }
}

test "a stop doesn't pass a MixedAggregate whose first group is of all rows" with test_tabs {
  tab = open_tab("/")
  for (details, verdict) in [
    ("Hash Key: shop;Group Key: ()", "↓1,666× starts here"),
    ("Hash Key: shop;Group Key: ();Sort Key: day;  Group Key: day", "↓1,666× starts here"),
    ("Hash Key: shop;Group Key: day;Group Key: ()", "stopped early"),
    ("Hash Key: shop", "stopped early"),
  ] {
    report = page_with_total
      .replace("WindowAgg", "MixedAggregate")
      .replace("Window: w1 AS ()", details.replace(";", "\n        "))
    expect shown_verdicts(tab, report) == ["estimate OK", "stopped early", verdict]
  }
}

// CTEs, which go by their scans.

// Steps are numbered from 1 here, as they are on the page.
fn verdicts(outline: Text) -> Text {
  assess(sketch(outline), 10.0)
    .map(it => if it.excuse is some(:stopped(by)) {
      "stopped by {by + 1}"
    } else {
      "{it.verdict.name}"
    })
    .join(", ")
}

test "a CTE is stopped with its only scan" {
  (name, written) = each(("recent", "recent"), ("Recent", `"Recent"`))
  expect verdicts("""
    Limit: 10 10
      CTE {name}
        Seq Scan: 100000 10
      CTE Scan on {written}: 100000 10
    """)
    == "sound, stopped by 1, stopped by 1"
}

test "a CTE wasn't stopped if one of its scans read it all" {
  expect verdicts("""
    Limit: 10 10
      CTE recent
        Seq Scan: 100000 50
      Hash Join: 100000 10
        CTE Scan on recent a: 100000 10
        Hash: 100000 50
          CTE Scan on recent b: 100000 50
    """)
    == "sound, starts, stopped by 1, stopped by 1, stopped by 1, inherits"
}

test "a scan that never ran has no say" {
  expect verdicts("""
    Limit: 10 10
      CTE recent
        Seq Scan: 100000 10
      Append: 200000 10
        CTE Scan on recent a: 100000 10
        CTE Scan on recent b: 100000 never
    """)
    == "sound, stopped by 1, stopped by 1, stopped by 1, never_ran"
}

test "a CTE wasn't stopped if no scan of it ran" {
  limit = "Limit: 10 10\n  CTE gone\n    {each("Delete", "Seq Scan")} on orders: 100000 50"
  expect verdicts("{limit}\n  Seq Scan: 10 10") == "sound, starts, sound"
  expect verdicts("{limit}\n  CTE Scan on gone: 10 never") == "sound, starts, never_ran"
}

test "a stop passes from one CTE to another that it scans" {
  expect verdicts("""
    Aggregate: 1 1
      CTE a
        Seq Scan: 100000 10
      CTE b
        CTE Scan on a: 100000 10
      Limit: 10 10
        CTE Scan on b: 100000 10
    """)
    == "sound, stopped by 4, stopped by 4, sound, stopped by 4"
}

test "a stop reaches a CTE that's inside another, and one that's printed under its scan" {
  expect verdicts("""
    Aggregate: 1 1
      CTE a
        Seq Scan: 100000 10
      CTE b
        CTE Scan on c: 100000 10
          CTE c
            CTE Scan on a: 100000 10
      Limit: 10 10
        CTE Scan on b: 100000 10
    """)
    == "sound, stopped by 5, stopped by 5, stopped by 5, sound, stopped by 5"
}

test "a merge join doesn't stop a CTE that's only printed under it" {
  expect verdicts("""
    Merge Join: 50 50
      CTE recent
        Seq Scan: 100000 50
      Index Scan: 200 200
      Sort: 100000 50
        CTE Scan on recent: 100000 50
    """)
    == "sound, starts, sound, stopped by 1, inherits"
}

test "the step that's named stopped the first scan that ran, even if that scan needs no excuse" {
  expect verdicts("""
    Append: 30 20
      CTE recent
        Seq Scan: 100000 10
      Limit: 10 never
        CTE Scan on recent a: 100000 never
      Limit: 10 10
        CTE Scan on recent b: 10 10
      Limit: 10 10
        CTE Scan on recent c: 100000 10
    """)
    == "sound, stopped by 5, never_ran, never_ran, sound, sound, sound, stopped by 7"
}

test "inside a CTE, a stop goes as far as a Sort, and excuses only too few rows" {
  expect verdicts("""
    Aggregate: 1 1
      CTE recent
        Nested Loop: 100000 10
          Sort: 100000 10
            Seq Scan: 100000 50
          Index Scan: 1 50 10
      Limit: 10 10
        CTE Scan on recent: 100000 10
    """)
    == "sound, stopped by 6, stopped by 6, starts, starts, sound, stopped by 6"
}

test "neither a CTE nor a scan was stopped if its only loop gave nothing" {
  limit = "Limit: 10 10\n  CTE recent\n    Seq Scan: 100000"
  expect verdicts("{limit} 0\n  CTE Scan on recent: 100000 0 2") == "sound, starts, stopped by 1"
  expect verdicts("{limit} 50\n  CTE Scan on recent: 2000 0") == "sound, starts, inherits"
}

test "a CTE that changes a table ran to its end, though its scan was stopped" {
  expect verdicts("""
    Limit: 10 10
      CTE gone
        {each("Insert", "Update", "Delete", "Merge")} on orders: 100000 50
          Seq Scan on orders: 100000 50
      CTE Scan on gone: 100000 10
    """)
    == "sound, inherits, starts, stopped by 1"
}

test "a stop that begins inside a CTE that changes a table still counts" {
  expect verdicts("""
    Limit: 10 10
      CTE gone
        Delete on orders: 50 50
          Limit: 50 50
            Seq Scan on orders: 100000 50
      CTE Scan on gone: 100000 10
    """)
    == "sound, sound, sound, stopped by 3, stopped by 1"
}

test "a CTE whose top step only merges its inputs can be stopped" {
  top = each("Merge Append", "Merge Left Join")
  expect verdicts("Limit: 10 10\n  CTE c\n    {top}: 100000 10\n  CTE Scan on c: 100000 10")
    == "sound, stopped by 1, stopped by 1"
}

// CTEs, on the page.

const sorted_cte = """
  Limit  (cost=29200.00..29200.03 rows=10 width=24) (actual time=902.900..903.000 rows=10 loops=1)
    CTE recent
      ->  Hash Join  (cost=6.50..25000.00 rows=100000 width=24) (actual time=20.000..900.000 rows=50 loops=1)
            Hash Cond: (orders.shop_id = shops.id)
            ->  Seq Scan on orders  (cost=0.00..24700.00 rows=100000 width=16) (actual time=17.000..880.000 rows=50 loops=1)
                  Filter: (state = 'open'::text)
                  Rows Removed by Filter: 999950
            ->  Hash  (cost=4.00..4.00 rows=200 width=16) (actual time=2.000..2.000 rows=200 loops=1)
                  ->  Seq Scan on shops  (cost=0.00..4.00 rows=200 width=16) (actual time=0.010..1.000 rows=200 loops=1)
    ->  Sort  (cost=4200.00..4450.00 rows=100000 width=24) (actual time=901.900..902.000 rows=10 loops=1)
          Sort Key: recent.total DESC
          ->  CTE Scan on recent  (cost=0.00..2000.00 rows=100000 width=24) (actual time=20.010..901.000 rows=50 loops=1)
  """

const limited_cte = """
  Aggregate  (cost=24700.33..24700.34 rows=1 width=8) (actual time=3.990..4.000 rows=1 loops=1)
    CTE recent
      ->  Seq Scan on orders  (cost=0.00..24700.00 rows=100000 width=16) (actual time=0.010..1.000 rows=10 loops=1)
    ->  Limit  (cost=0.00..0.20 rows=10 width=16) (actual time=0.030..3.000 rows=10 loops=1)
          ->  CTE Scan on recent  (cost=0.00..2000.00 rows=100000 width=16) (actual time=0.020..2.000 rows=10 loops=1)
  """

test "a CTE that a Sort read to its end is where the error starts, even under a Limit"
    with test_tabs {
  tab = open_tab("/")
  enter(tab, sorted_cte)
  expect tab.texts(css(".step-card .verdict")) == [
    "estimate OK",
    "↓2,000× inherited",
    "↓2,000× starts here",
    "estimate OK",
    "estimate OK",
    "stopped early",
    "↓2,000× inherited",
  ]
  expect tab.texts(css(".culprits .ordinal")) == ["3"]
  expect tab.texts(css(".row-working .related .ordinal")) == ["7", "2"]
  tab.click("Step 6: Sort")
  expect tab.has_text(css(".row-working"), "Step 1 seems to have stopped asking for rows.")
}

test "a CTE whose scan was stopped isn't blamed, and names the Limit that's printed after it"
    with test_tabs {
  tab = open_tab("/")
  enter(tab, limited_cte)
  expect tab.texts(css(".step-card .verdict"))
    == ["estimate OK", "stopped early", "estimate OK", "stopped early"]
  expect tab.is_visible("No step is to blame for an error of 10× or more.")
  for step in ["Step 2: Seq Scan on orders", "Step 4: CTE Scan on recent"] {
    tab.click(step)
    expect tab.has_text(css(".row-working"), "Step 3 seems to have stopped asking for rows.")
  }
}

test "an error in a CTE that changes a table is found, even under a Limit" with test_tabs {
  tab = open_tab("/")
  enter(tab, deleting_cte)
  expect tab.texts(css(".step-card .verdict"))
    == ["estimate OK", "↓2,000× inherited", "↓2,000× starts here", "stopped early"]
}
