import ../../testing/sketch { sketch }

type Factor = F64 where 1.0 <= it <= most_rows

fn more(factor: Factor) -> Miss { Miss { direction: :more, factor } }

fn fewer(factor: Factor, is_empty: Bool = false) -> Miss {
  Miss { direction: :fewer, factor, is_empty }
}

fn miss_of(figures: Text) -> Miss? { measure(sketch("Seq Scan: {figures}").steps[0]) }

test "a miss is a factor in either direction, which loops don't change" {
  expect miss_of("10 500") == more(50.0) and miss_of("10 500 7") == more(50.0)
  expect miss_of("500 10") == fewer(50.0)
  expect miss_of("5 5 1000") == more(1.0)
  expect miss_of("500 never") is none
}

test "less than a row a loop counts as one" {
  expect miss_of("1 0 5000") == more(1.0) and miss_of("1 0.01 5000") == more(1.0)
  expect miss_of("0 0") == more(1.0) and miss_of("0 30") == more(30.0)
  expect miss_of("40 0") == fewer(40.0, is_empty: true)
}

test "an estimate is bad from the tolerance on" {
  expect judge(more(9.9), [], 10.0) == :sound
  expect judge(more(10.0), [], 10.0) == :starts
}

test "a miss of exactly the tolerance is bad, whatever the loops" {
  expect miss_of("11 1.1 {each(1, 7, 100)}") == fewer(10.0)
}

test "a miss that's one row short of the tolerance isn't bad" {
  miss = miss_of("100000000000 999999999999") else panic("it ran")
  expect judge(miss, [], 10.0) == :sound
}

test "a step inherits what its inputs account for, and no more" {
  expect judge(more(900.0), [more(100.0), more(1.0)], 10.0) == :inherits
  expect judge(more(1000.0), [more(100.0), more(1.0)], 10.0) == :worsens
  expect judge(more(1000.0), [more(100.0), more(5.0)], 10.0) == :inherits
  expect judge(more(20.0), [more(100.0)], 10.0) == :inherits
}

test "an input that missed the other way is no excuse" {
  expect judge(fewer(50.0), [more(100.0)], 10.0) == :starts
}

test "small errors add up" {
  expect judge(more(20.0), [more(4.0), more(5.0)], 10.0) == :adds_up
}

test "an empty input accounts for an empty result" {
  input = fewer(80.0, is_empty: true)
  expect judge(fewer(70_000.0, is_empty: true), [input], 10.0) == :inherits
  expect judge(fewer(70_000.0), [input], 10.0) == :worsens
}
