// Reads the lines that follow a plan, such as `Execution Time: 14.003 ms`.
import ../plan { Micros }
import ./figures { read_milliseconds }
import ./lines { Line }

pub type Entry = planning_time | execution_time | block

// The names are in lower case, since older versions print `Execution time`.
table entry_named(name: Str) -> Entry? {
  "planning time"                     => :planning_time
  "execution time" or "total runtime" => :execution_time
  "planning" or "jit"                 => :block
  else                                => none
}

pub fn is_footer(text: Str) -> Bool { entry_named(text.cut(':').0.lower_ascii()) is not none }

pub fn footer_time(lines: [Line], entry: Entry) -> Micros? {
  for line in lines {
    (name, some(figure)) = line.text.cut(':') else continue
    if entry_named(name.lower_ascii()) == entry {
      return read_milliseconds(figure.trim_suffix("ms").trim())
    }
  }

  none
}
