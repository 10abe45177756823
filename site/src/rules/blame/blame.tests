import test_tabs { css, open_tab }
import ../../testing/page { enter }
import ../../testing/sketch { sketch }

type Factor = F64 where 1.0 <= it <= most_rows

fn more(factor: Factor) -> Miss { Miss { direction: :more, factor } }

fn fewer(factor: Factor, is_empty: Bool = false) -> Miss {
  Miss { direction: :fewer, factor, is_empty }
}

fn miss_of(figures: Text) -> Miss? { measure(sketch("Seq Scan: {figures}").steps[0]) }

test "a miss is a factor in either direction, which loops don't change" {
  expect miss_of("10 500") == more(50.0) and miss_of("10 500 7") == more(50.0)
  expect miss_of("500 10") == fewer(50.0)
  expect miss_of("5 5 1000") == more(1.0)
  expect miss_of("500 never") is none
}

test "less than a row a loop counts as one" {
  expect miss_of("1 0 5000") == more(1.0) and miss_of("1 0.01 5000") == more(1.0)
  expect miss_of("0 0") == more(1.0) and miss_of("0 30") == more(30.0)
  expect miss_of("40 0") == fewer(40.0, is_empty: true)
}

test "an estimate is bad from the tolerance on" {
  expect judge(more(9.9), [], 10.0) == :sound
  expect judge(more(10.0), [], 10.0) == :starts
}

test "a miss of exactly the tolerance is bad, whatever the loops" {
  expect miss_of("11 1.1 {each(1, 7, 100)}") == fewer(10.0)
}

test "a miss that's one row short of the tolerance isn't bad" {
  miss = miss_of("100000000000 999999999999") else panic("it ran")
  expect judge(miss, [], 10.0) == :sound
}

test "a step inherits what its inputs account for, and no more" {
  expect judge(more(900.0), [more(100.0), more(1.0)], 10.0) == :inherits
  expect judge(more(1000.0), [more(100.0), more(1.0)], 10.0) == :worsens
  expect judge(more(1000.0), [more(100.0), more(5.0)], 10.0) == :inherits
  expect judge(more(20.0), [more(100.0)], 10.0) == :inherits
}

test "an input that missed the other way is no excuse" {
  expect judge(fewer(50.0), [more(100.0)], 10.0) == :starts
}

test "small errors add up" {
  expect judge(more(20.0), [more(4.0), more(5.0)], 10.0) == :adds_up
}

test "an empty input accounts for an empty result" {
  input = fewer(80.0, is_empty: true)
  expect judge(fewer(70_000.0, is_empty: true), [input], 10.0) == :inherits
  expect judge(fewer(70_000.0), [input], 10.0) == :worsens
}

// The claims end at a step's finding. These read back what the page makes of each verdict.

const every_verdict = """
  Append  (cost=0..1 rows=5000 width=4) (actual rows=5000 loops=1)
    ->  ProjectSet  (cost=0..1 rows=3 width=4) (actual rows=1000 loops=1)
      ->  Bitmap Heap Scan on a  (cost=0..1 rows=3 width=4) (actual rows=100 loops=1)
        ->  BitmapOr  (cost=0..1 rows=30 width=4) (actual rows=0 loops=1)
          ->  Bitmap Index Scan on i  (cost=0..1 rows=3 width=4) (actual rows=100 loops=1)
    ->  Merge Join  (cost=0..1 rows=40 width=4) (actual rows=800 loops=1)
      ->  Index Scan on b  (cost=0..1 rows=9000 width=4) (actual rows=40 loops=1)
      ->  Sort  (cost=0..1 rows=5 width=4) (actual rows=800 loops=1)
        ->  Seq Scan on c  (cost=0..1 rows=5 width=4) (actual rows=20 loops=1)
    ->  Seq Scan on d  (cost=0..1 rows=9000 width=4) (never executed)
  """

test "each verdict has its own words and color, and only the blamed steps are listed"
    with test_tabs {
  tab = open_tab("/")
  enter(tab, every_verdict)
  expect tab.texts(css(".step-card.tone-blamed .verdict"))
    == ["↑333× grows here", "↑33× starts here", "↑20× adds up here"]
  expect tab.texts(css(".step-card.tone-inherited .verdict")) == ["↑33× inherited"]
  expect tab.texts(css(".step-card.tone-sound .ordinal")) == ["1", "9"]
  expect tab.texts(css(".step-card.tone-idle .verdict"))
    == ["not counted", "stopped early", "read again", "never ran"]
  expect tab.texts(css(".culprits .ordinal")) == ["5", "6", "2"]
}

test "each verdict is explained" with test_tabs {
  tab = open_tab("/")
  enter(tab, every_verdict)
  for (step, reason) in [
    ("Step 1: Append", "Its estimate is off by less than 10×."),
    ("Step 2: ProjectSet", "It inherited 33× of that, and adds 10× of its own."),
    ("Step 3: Bitmap Heap Scan on a", "so it only passes the error on."),
    ("Step 4: BitmapOr", "This kind of step reports no rows"),
    ("Step 5: Bitmap Index Scan on i", "so the error starts here."),
    ("Step 6: Merge Join", "4× from its inputs and 5× of its own multiply."),
    ("Step 7: Index Scan on b", "Step 6 seems to have stopped asking for rows."),
    ("Step 8: Sort", "The merge join above reads some of its rows again"),
    ("Step 10: Seq Scan on d", "This step never ran"),
  ] {
    tab.click(step)
    expect tab.has_text(css(".row-working"), reason)
  }
}
