// The claims end at a step's finding. These read back what the page makes of each kind.
import test_tabs { BrowserTab, css, open_tab }
import ../testing/page { enter }
import ../testing/reports { page_with_total }

with test_tabs

const every_verdict = """
  Append  (cost=0..1 rows=5000 width=4) (actual rows=5000 loops=1)
    ->  ProjectSet  (cost=0..1 rows=3 width=4) (actual rows=1000 loops=1)
      ->  Bitmap Heap Scan on a  (cost=0..1 rows=3 width=4) (actual rows=100 loops=1)
        ->  BitmapOr  (cost=0..1 rows=30 width=4) (actual rows=0 loops=1)
          ->  Bitmap Index Scan on i  (cost=0..1 rows=3 width=4) (actual rows=100 loops=1)
    ->  Merge Join  (cost=0..1 rows=40 width=4) (actual rows=800 loops=1)
      ->  Index Scan on b  (cost=0..1 rows=9000 width=4) (actual rows=40 loops=1)
      ->  Sort  (cost=0..1 rows=5 width=4) (actual rows=800 loops=1)
        ->  Seq Scan on c  (cost=0..1 rows=5 width=4) (actual rows=20 loops=1)
    ->  Seq Scan on d  (cost=0..1 rows=9000 width=4) (never executed)
  """

test "each verdict has its own words and color, and only the blamed steps are listed" {
  tab = open_tab("/")
  enter(tab, every_verdict)
  expect tab.texts(css(".step-card.tone-blamed .verdict"))
    == ["↑333× grows here", "↑33× starts here", "↑20× adds up here"]
  expect tab.texts(css(".step-card.tone-inherited .verdict")) == ["↑33× inherited"]
  expect tab.texts(css(".step-card.tone-sound .ordinal")) == ["1", "9"]
  expect tab.texts(css(".step-card.tone-idle .verdict"))
    == ["not counted", "stopped early", "read again", "never ran"]
  expect tab.texts(css(".culprits .ordinal")) == ["5", "6", "2"]
}

test "each verdict is explained" {
  tab = open_tab("/")
  enter(tab, every_verdict)
  for (step, reason) in [
    ("Step 1: Append", "Its estimate is off by less than 10×."),
    ("Step 2: ProjectSet", "It inherited 33× of that, and adds 10× of its own."),
    ("Step 3: Bitmap Heap Scan on a", "so it only passes the error on."),
    ("Step 4: BitmapOr", "This kind of step reports no rows"),
    ("Step 5: Bitmap Index Scan on i", "so the error starts here."),
    ("Step 6: Merge Join", "4× from its inputs and 5× of its own multiply."),
    ("Step 7: Index Scan on b", "Step 6 seems to have stopped asking for rows."),
    ("Step 8: Sort", "The merge join above reads some of its rows again"),
    ("Step 10: Seq Scan on d", "This step never ran"),
  ] {
    tab.click(step)
    expect tab.has_text(css(".row-working"), reason)
  }
}

fn verdicts(tab: BrowserTab, report: Str) -> List<Text> {
  enter(tab, report)
  tab.texts(css(".step-card .verdict"))
}

test "a stop doesn't pass a window over all rows, once it has read more than it gave" {
  tab = open_tab("/")
  for (detail, rows, verdict) in [
    ("Window: w1 AS ()", 300, "↓1,666× starts here"),
    ("Window: totals AS ()", 21, "↓23,809× starts here"),
    (`Window: "All rows: AS (x)" AS ()`, 300, "↓1,666× starts here"),
    ("Window: w1 AS ()", 20, "stopped early"),
    ("Window: w1 AS (PARTITION BY shop)", 300, "stopped early"),
    ("Window: w1 AS (ORDER BY random())", 300, "stopped early"),
    ("", 300, "stopped early"),
  ] {
    report = page_with_total.replace("Window: w1 AS ()", detail).replace("rows=300", "rows={rows}")
    expect verdicts(tab, report) == ["estimate OK", "stopped early", verdict]
  }
}

test "a stop doesn't pass a MixedAggregate whose first group is of all rows" {
  tab = open_tab("/")
  for (details, verdict) in [
    ("Hash Key: shop;Group Key: ()", "↓1,666× starts here"),
    ("Hash Key: shop;Group Key: ();Sort Key: day;  Group Key: day", "↓1,666× starts here"),
    ("Hash Key: shop;Group Key: day;Group Key: ()", "stopped early"),
    ("Hash Key: shop", "stopped early"),
  ] {
    report = page_with_total
      .replace("WindowAgg", "MixedAggregate")
      .replace("Window: w1 AS ()", details.replace(";", "\n        "))
    expect verdicts(tab, report) == ["estimate OK", "stopped early", verdict]
  }
}
