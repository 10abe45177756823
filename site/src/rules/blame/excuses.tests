// The steps that are read again or not counted. Those that are stopped early are in stops.tests.
import ../../testing/analyses { excuses_in }

test "a merge join may stop one input, and read the other again" {
  inputs = "\n  Index Scan: 9000 40\n  Sort: 20 800\n    Seq Scan: 20 20"
  expect excuses_in("Merge Join: 800 800{inputs}") == [none, :stopped(0), :reread, none]
  expect excuses_in("Merge Join: 90000 800{inputs}") == [none, none, :reread, none]
}

test "a sort that gives its stored rows once in each loop hasn't been read again" {
  expect excuses_in("""
    Merge Join: 800 800 100
      Sort: 5 500 100
        Seq Scan: 5 500
      Sort: 20 800 100
        Seq Scan: 20 20
    """)
    == [none, none, none, :reread, none]
}

test "some steps don't count their rows" {
  expect excuses_in("Update on t: 90 0\n  BitmapOr: 90 0") == [:uncounted, :uncounted]
  expect excuses_in("Update on t: 90 2") == [none]
}
