const planned = "Sort  (cost=1.00..4.10 rows=10 width=8)"

test "a step's time is the one until its last row" {
  figures = read_figures("{planned} (actual time=0.011..12.050 rows=7 loops=3)")
  expect figures.title == "Sort" and figures.expected_per_loop == 10.0 and figures.is_timed
  expect figures.run == Run { rows_per_loop: 7.0, time_per_loop: 12_050, loops: 3 }
}

test "a step may never have run" {
  expect read_figures("{planned} (never executed)").run is none
}

test "times may be left out, and rows may be fractions" {
  figures = read_figures("{planned} (actual rows=0.25 loops=8)")
  expect figures.run == Run { rows_per_loop: 0.25, time_per_loop: 0, loops: 8 }
  expect not figures.is_timed
}

test "an estimate may be larger than any integer" {
  line = "Nested Loop  (cost=0.00..1.00 rows=1{"0".repeat(30)} width=0) (never executed)"
  expect read_figures(line).expected_per_loop == 1.0e30
}

test "it says which half of the figures is missing" {
  expect read_figures(planned) fails :no_measurement
  expect read_figures("Sort (actual rows=1 loops=1)") fails :no_estimate
  expect read_figures("Sort") fails :no_figures
}

test "a damaged figure is refused, and not guessed at" {
  group = each(
    "time=0.1..0.2 rows=7 loops=12",
    "time=0.1..0.2 rows=7 loops=0)",
    "time=0.1..0.2 rows=-7 loops=1)",
    "time=0.1..0.2 rows=NaN loops=1)",
    "time=0.1..-0.2 rows=7 loops=1)",
    "time=0.1 rows=7 loops=1)",
    "time=0.1..0.2 rows=7)",
    "time=0.1..0.2 rows=7 loops=99999999999999999999)",
  )
  expect read_figures("{planned} (actual {group}") fails :bad_figure
}

expect read_figures("{planned} (actual time=0..9999999 rows=1 loops=9999999999999)") fails :too_long
expect read_milliseconds("1.5") == 1500 and read_milliseconds("12") == 12_000
expect read_milliseconds("") is none and read_milliseconds("0.0001") is none
