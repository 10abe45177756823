// Writes numbers for people to read.
import ../rules/plan { Micros }
import ../rules/timing/processes { Processes }

// A time to about three figures, for comparing at a glance.
pub fn brief_time(time: Micros) -> Text {
  milliseconds = F64(time) / 1000.0
  if time < 1000 { return exact_time(time) }
  if milliseconds < 999.5 { return "{three_figures(milliseconds)} ms" }
  if milliseconds < 600_000.0 { return "{three_figures(milliseconds / 1000.0)} s" }
  "{three_figures(milliseconds / 60_000.0)} min"
}

// A time as a report prints it, so that a sum can be checked by hand.
pub fn exact_time(time: Micros) -> Text {
  "{(time / 1000).with_commas()}.{(time % 1000).zero_pad(3)} ms"
}

fn three_figures(number: F64) -> Text {
  number.to_fixed(if number < 9.995 { 2 } else if number < 99.95 { 1 } else { 0 }).with_commas()
}

pub fn count(number: F64) -> Text {
  if number < 1.0e12 {
    return number.to_fixed(2).without_trailing_zeros().with_commas()
  }

  power = number.log10().floor()
  "{(number / 10.0.pow(power)).to_fixed(1)}e{power.to_fixed(0)}"
}

pub fn rows(number: F64) -> Text {
  if number == 1.0 { "1 row" } else { "{count(number)} rows" }
}

pub fn loops(number: Int) -> Text {
  if number == 1 { "1 loop" } else { "{number.with_commas()} loops" }
}

// A count that two decimals can't hold is written as a fraction, so that a sum can be checked by
// hand.
pub fn processes(number: Processes) -> Text {
  (input, gather) = (number.input_loops, number.gather_loops)
  if i128(input) * 100 % i128(gather) == 0 { return "{count(F64(input) / F64(gather))} processes" }
  "{input.with_commas()}/{gather.with_commas()} processes"
}

// This rounds down, so that a miss just under the tolerance doesn't seem to have reached it.
pub fn times(factor: F64) -> Text {
  "{count(if factor < 10.0 { (factor * 10.0).floor() / 10.0 } else { factor.floor() })}×"
}

pub fn percent(share: F64) -> Text {
  if 0.0 < share < 0.01 { return "<1%" }
  if 0.99 < share < 1.0 { return ">99%" }
  "{(share * 100.0).to_fixed(0)}%"
}

expect [0, 41, 7266, 72_324, 999_499, 999_500, 90_000_000, 900_000_000].map(it => brief_time(it))
  == ["0.000 ms", "0.041 ms", "7.27 ms", "72.3 ms", "999 ms", "1.00 s", "90.0 s", "15.0 min"]

expect exact_time(1_969_043) == "1,969.043 ms"

expect [0.0, 1.0, 0.25, 183_200.0, 3.2e40].map(rows)
  == ["0 rows", "1 row", "0.25 rows", "183,200 rows", "3.2e40 rows"]

expect loops(1) == "1 loop" and loops(5089) == "5,089 loops"

expect [(3, 1), (10, 4), (7, 3)].map(it => processes(Processes {
  input_loops: it.0,
  gather_loops: it.1,
})) == ["3 processes", "2.5 processes", "7/3 processes"]

expect [1.0, 9.99, 1848.9].map(times) == ["1×", "9.9×", "1,848×"]
expect [0.0, 0.004, 0.691, 0.999, 1.0].map(percent) == ["0%", "<1%", "69%", ">99%", "100%"]
