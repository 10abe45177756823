import ../testing/analyses { analyze_text }
import ../testing/reports { filtered_join }

expect rows_removed("Rows Removed by Filter: 9000000") == 9_000_000.0
expect rows_removed("Rows Removed by Join Filter: 4") == 4.0
expect rows_removed("Rows Removed by Index Recheck: 0") == 0.0
expect rows_removed("Rows Removed by Filter: 100000000000000000000") == 1.0e20

test "no other words give a count" {
  detail = each(
    "Filter: (note = 'Rows Removed by Filter: 5000'::text)",
    "Rows Removed by Conflict Filter: 5000",
    "Worker 0:  Rows Removed by Filter: 5000",
    "Rows Removed by Filter 5000",
  )
  expect rows_removed(detail) is none
}

test "only a whole number is a count" {
  figure = each("", "many", "-5000", "+5000", "50.5", "5e3", "5,000", "5000 rows", "9".repeat(400))
  expect rows_removed("Rows Removed by Filter: {figure}") is none
}

fn discarded(text: Str) -> List<F64> {
  analyze_text(text, :clock).findings.map(it => it.discarded_rows)
}

fn scan(measured: Str, details: Str) -> Text {
  "Seq Scan on t  (cost=0..1 rows=1 width=4) ({measured})\n  {details}"
}

test "all three details count, each for the step that it stands under" {
  expect discarded(filtered_join) == [5000.0, 4500.0, 0.0, 0.0, 0.0]
}

test "a count is per loop" {
  detail = "Rows Removed by Filter: 40"
  expect discarded(scan("actual rows=1 loops=30", detail)) == [1200.0]
  expect discarded(scan("never executed", detail)) == [0.0]
}

test "a worker's lines don't count, though the step's own count after them does" {
  details = "Worker 0:  actual rows=1 loops=1\n    Rows Removed by Filter: 7000"
  expect discarded(scan("actual rows=1 loops=3", details)) == [0.0]
  expect discarded(scan("actual rows=1 loops=3", "{details}\n  Rows Removed by Filter: 5"))
    == [15.0]
}

test "both limits are on the rows of all the loops" {
  (removed, kept, loops, is_named) = each(
    (10, "1", 100, true),
    (9, "1", 111, false),
    (9, "1", 112, true),
    (5000, "1000", 10, false),
    (3, "0.33", 1000, true),
    (3, "0.34", 1000, false),
  )
  text = scan("actual rows={kept} loops={loops}", "Rows Removed by Filter: {removed}")
  expect (analyze_text(text, :clock).most_wasteful() is not none) == is_named
}
