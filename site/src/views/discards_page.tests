// Reads back what the page says of discarded rows.
import test_tabs { css, open_tab }
import ../rules/cases { filtered_join, lost_orders }
import ./pasting { enter, row_working }

with test_tabs

test "a step shows the rows that it discarded, and still has its details" {
  tab = open_tab("/")
  enter(tab, lost_orders)
  kept: List<Text> = ["Expected | 3 × 1 loop | 3", "Actual | 3 × 1 loop | 3"]
  expect row_working(tab, "Step 1: Sort") == kept
  expect row_working(tab, "Step 2: Seq Scan on orders")
    == kept + ["Discarded | 9,000,000 × 1 loop | 9,000,000"]
  expect tab.texts(css(".details p"))
    == ["Filter: (state = 'lost'::text)", "Rows Removed by Filter: 9000000"]
}

test "the discarded rows are added up, and multiplied by the loops" {
  tab = open_tab("/")
  enter(tab, filtered_join)
  expect row_working(tab, "Step 2: Bitmap Heap Scan on orders").last()
    == "Discarded | 4,500 × 1 loop | 4,500"
  tab.click("Parallel workers")
  expect row_working(tab, "Step 5: Parallel Seq Scan on trips t").last()
    == "Discarded | 2,174,357 × 3 loops | 6,523,071"
}
