import ./sketch { sketch }

fn excuses(outline: Text) -> List<Excuse?> { find_excuses(sketch(outline)) }

test "a full limit stops the steps under it, as far as a sort" {
  expect excuses("""
    Limit: 10 10
      Nested Loop: 9000 10
        Sort: 9000 10
          Seq Scan: 9000 30
        Index Scan: 1 50 10
    """)
    == [none, :stopped(0), :stopped(0), none, none]
}

test "a limit that wasn't reached stops nothing" {
  expect excuses("Limit: 10 3\n  Seq Scan: 9000 3") == [none, none]
}

test "a step whose only loop gave nothing wasn't stopped, and nor were those under it" {
  expect excuses("""
    Limit: 10 10
      Append: 18000 10
        Subquery Scan: 9000 0
          Seq Scan: 9000 3
        Seq Scan: 9000 10
    """)
    == [none, :stopped(0), none, none, :stopped(0)]
}

test "a semi join stops only its inner input" {
  expect excuses("""
    Nested Loop Semi Join: 1 1
      Seq Scan: 500 1
      Seq Scan: 500 1
    """)
    == [none, none, :stopped(0)]
}

test "a subquery may stop at its first row, but not before it" {
  expect excuses("Result: 1 1\n  InitPlan 1\n    Seq Scan: 500 1") == [none, :stopped(0)]
  expect excuses("Result: 1 1\n  InitPlan 1\n    Seq Scan: 500 0") == [none, none]
  expect excuses("Result: 1 1\n  SubPlan 1\n    Seq Scan: 500 2") == [none, none]
}

test "an empty hash stops the other input, and isn't excused itself" {
  expect excuses("""
    Hash Join: 700 0
      Seq Scan: 9000 1
      Hash: 80 0
    """)
    == [none, :stopped(0), none]
}

test "a merge join may stop one input, and read the other again" {
  inputs = "\n  Index Scan: 9000 40\n  Sort: 20 800\n    Seq Scan: 20 20"
  expect excuses("Merge Join: 800 800{inputs}") == [none, :stopped(0), :reread, none]
  expect excuses("Merge Join: 90000 800{inputs}") == [none, none, :reread, none]
}

test "a sort that gives its stored rows once in each loop hasn't been read again" {
  expect excuses("""
    Merge Join: 800 800 100
      Sort: 5 500 100
        Seq Scan: 5 500
      Sort: 20 800 100
        Seq Scan: 20 20
    """)
    == [none, none, none, :reread, none]
}

test "some steps don't count their rows" {
  expect excuses("Update on t: 90 0\n  BitmapOr: 90 0") == [:uncounted, :uncounted]
  expect excuses("Update on t: 90 2") == [none]
}
