import ../../testing/sketch { sketch }

fn excuses(outline: Text) -> List<Excuse?> { find_excuses(sketch(outline)) }

test "a full limit stops the steps under it, as far as a sort" {
  expect excuses("""
    Limit: 10 10
      Nested Loop: 9000 10
        Sort: 9000 10
          Seq Scan: 9000 30
        Index Scan: 1 50 10
    """)
    == [none, :stopped(0), :stopped(0), none, none]
}

test "a limit that wasn't reached stops nothing" {
  expect excuses("Limit: 10 3\n  Seq Scan: 9000 3") == [none, none]
}

test "a step whose only loop gave nothing wasn't stopped, and nor were those under it" {
  expect excuses("""
    Limit: 10 10
      Append: 18000 10
        Subquery Scan: 9000 0
          Seq Scan: 9000 3
        Seq Scan: 9000 10
    """)
    == [none, :stopped(0), none, none, :stopped(0)]
}

test "a semi join stops only its inner input" {
  expect excuses("""
    Nested Loop Semi Join: 1 1
      Seq Scan: 500 1
      Seq Scan: 500 1
    """)
    == [none, none, :stopped(0)]
}

test "a subquery may stop at its first row, but not before it" {
  expect excuses("Result: 1 1\n  InitPlan 1\n    Seq Scan: 500 1") == [none, :stopped(0)]
  expect excuses("Result: 1 1\n  InitPlan 1\n    Seq Scan: 500 0") == [none, none]
  expect excuses("Result: 1 1\n  SubPlan 1\n    Seq Scan: 500 2") == [none, none]
}

test "an empty hash stops the other input, and isn't excused itself" {
  expect excuses("""
    Hash Join: 700 0
      Seq Scan: 9000 1
      Hash: 80 0
    """)
    == [none, :stopped(0), none]
}

test "a merge join may stop one input, and read the other again" {
  inputs = "\n  Index Scan: 9000 40\n  Sort: 20 800\n    Seq Scan: 20 20"
  expect excuses("Merge Join: 800 800{inputs}") == [none, :stopped(0), :reread, none]
  expect excuses("Merge Join: 90000 800{inputs}") == [none, none, :reread, none]
}

test "a sort that gives its stored rows once in each loop hasn't been read again" {
  expect excuses("""
    Merge Join: 800 800 100
      Sort: 5 500 100
        Seq Scan: 5 500
      Sort: 20 800 100
        Seq Scan: 20 20
    """)
    == [none, none, none, :reread, none]
}

test "some steps don't count their rows" {
  expect excuses("Update on t: 90 0\n  BitmapOr: 90 0") == [:uncounted, :uncounted]
  expect excuses("Update on t: 90 2") == [none]
}

test "a stop doesn't pass a HashSetOp, whatever it's for" {
  expect excuses("""
    Limit: 10 10
      HashSetOp {each("Except", "Except All", "Intersect", "Intersect All")}: 200 10
        Append: 100200 250
    """)
    == [none, :stopped(0), none]
}

test "a subquery isn't stopped with the step that it's printed under" {
  expect excuses("""
    Limit: 10 10
      Seq Scan: 50000 10
        {each("SubPlan 1", "InitPlan 1")}
          Seq Scan: 100000 50
    """)
    == [none, :stopped(0), none]
}

test "an Append has finished an input once it goes on to a later one" {
  expect excuses("""
    Limit: 10 10
      Append: 27000 10
        Seq Scan: 9000 3
        Seq Scan: 9000 7
        Seq Scan: 9000 never
    """)
    == [none, :stopped(0), none, :stopped(0), none]
}

test "inputs that are read side by side, or in different loops, may all be stopped" {
  (append, scan, loops) = each(
    ("Parallel Append", "Parallel Seq Scan", 1),
    ("Merge Append", "Index Scan", 1),
    ("Append", "Async Foreign Scan", 1),
    ("Append", "Index Scan", 2),
  )
  expect excuses("""
    Limit: 10 10 {loops}
      {append}: 18000 10 {loops}
        {scan}: 9000 3
        {scan}: 9000 7
    """)
    == [none, :stopped(0), :stopped(0), :stopped(0)]
}

test "a stop doesn't excuse an inner scan whose loops mostly found no match" {
  (loops, excuse) = each((5000, none), (20, none), (19, some(Excuse.stopped(0))))
  expect excuses("""
    Limit: 10 10
      Nested Loop: 9000000 10
        Index Scan: 9000 {loops}
        Index Scan: 1000 1 {loops}
    """)
    == [none, :stopped(0), :stopped(0), excuse]
}

test "a merge join doesn't stop an input whose unmatched rows it gives" {
  (join, stopped) = each(
    ("Merge Semi Join", [true, true]),
    ("Merge Left Join", [false, true]),
    ("Merge Anti Join", [false, true]),
    ("Merge Right Join", [true, false]),
    ("Merge Right Anti Join", [true, false]),
    ("Merge Full Join", [false, false]),
  )
  found = excuses("{join}: 40 40\n  Index Scan: 9000 40\n  Index Scan: 9000 40")
  expect found[1..].map(excuse => excuse is not none) == stopped
}

test "an empty hash stops the outer input, unless the join gives its unmatched rows" {
  kind = each("", "Semi ", "Right ", "Right Semi ", "Right Anti ", "Left ", "Anti ", "Full ")
  outer =
    excuses("{each("", "Parallel ")}Hash {kind}Join: 700 0\n  Seq Scan: 9000 1\n  Hash: 80 0")[1]
  expect (outer is none) == (kind is "Left " | "Anti " | "Full ")
}
