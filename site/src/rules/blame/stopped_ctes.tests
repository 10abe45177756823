// When a CTE counts as stopped early, and what that does to the blame.
import ../../testing/sketch { sketch }
import ./estimates { assess }

// Steps are numbered from 1 here, as they are on the page.
fn verdicts(outline: Text) -> Text {
  assess(sketch(outline), 10.0)
    .map(it => if it.excuse is some(:stopped(by)) {
      "stopped by {by + 1}"
    } else {
      "{it.verdict.name}"
    })
    .join(", ")
}

test "a CTE is stopped with its only scan" {
  (name, written) = each(("recent", "recent"), ("Recent", `"Recent"`))
  expect verdicts("""
    Limit: 10 10
      CTE {name}
        Seq Scan: 100000 10
      CTE Scan on {written}: 100000 10
    """)
    == "sound, stopped by 1, stopped by 1"
}

test "a CTE wasn't stopped if one of its scans read it all" {
  expect verdicts("""
    Limit: 10 10
      CTE recent
        Seq Scan: 100000 50
      Hash Join: 100000 10
        CTE Scan on recent a: 100000 10
        Hash: 100000 50
          CTE Scan on recent b: 100000 50
    """)
    == "sound, starts, stopped by 1, stopped by 1, stopped by 1, inherits"
}

test "a scan that never ran has no say" {
  expect verdicts("""
    Limit: 10 10
      CTE recent
        Seq Scan: 100000 10
      Append: 200000 10
        CTE Scan on recent a: 100000 10
        CTE Scan on recent b: 100000 never
    """)
    == "sound, stopped by 1, stopped by 1, stopped by 1, never_ran"
}

test "a CTE wasn't stopped if no scan of it ran" {
  limit = "Limit: 10 10\n  CTE gone\n    {each("Delete", "Seq Scan")} on orders: 100000 50"
  expect verdicts("{limit}\n  Seq Scan: 10 10") == "sound, starts, sound"
  expect verdicts("{limit}\n  CTE Scan on gone: 10 never") == "sound, starts, never_ran"
}

test "a stop passes from one CTE to another that it scans" {
  expect verdicts("""
    Aggregate: 1 1
      CTE a
        Seq Scan: 100000 10
      CTE b
        CTE Scan on a: 100000 10
      Limit: 10 10
        CTE Scan on b: 100000 10
    """)
    == "sound, stopped by 4, stopped by 4, sound, stopped by 4"
}

test "a stop reaches a CTE that's inside another, and one that's printed under its scan" {
  expect verdicts("""
    Aggregate: 1 1
      CTE a
        Seq Scan: 100000 10
      CTE b
        CTE Scan on c: 100000 10
          CTE c
            CTE Scan on a: 100000 10
      Limit: 10 10
        CTE Scan on b: 100000 10
    """)
    == "sound, stopped by 5, stopped by 5, stopped by 5, sound, stopped by 5"
}

test "a merge join doesn't stop a CTE that's only printed under it" {
  expect verdicts("""
    Merge Join: 50 50
      CTE recent
        Seq Scan: 100000 50
      Index Scan: 200 200
      Sort: 100000 50
        CTE Scan on recent: 100000 50
    """)
    == "sound, starts, sound, stopped by 1, inherits"
}

test "the step that's named stopped the first scan that ran, even if that scan needs no excuse" {
  expect verdicts("""
    Append: 30 20
      CTE recent
        Seq Scan: 100000 10
      Limit: 10 never
        CTE Scan on recent a: 100000 never
      Limit: 10 10
        CTE Scan on recent b: 10 10
      Limit: 10 10
        CTE Scan on recent c: 100000 10
    """)
    == "sound, stopped by 5, never_ran, never_ran, sound, sound, sound, stopped by 7"
}

test "inside a CTE, a stop goes as far as a Sort, and excuses only too few rows" {
  expect verdicts("""
    Aggregate: 1 1
      CTE recent
        Nested Loop: 100000 10
          Sort: 100000 10
            Seq Scan: 100000 50
          Index Scan: 1 50 10
      Limit: 10 10
        CTE Scan on recent: 100000 10
    """)
    == "sound, stopped by 6, stopped by 6, starts, starts, sound, stopped by 6"
}

test "neither a CTE nor a scan was stopped if its only loop gave nothing" {
  limit = "Limit: 10 10\n  CTE recent\n    Seq Scan: 100000"
  expect verdicts("{limit} 0\n  CTE Scan on recent: 100000 0 2") == "sound, starts, stopped by 1"
  expect verdicts("{limit} 50\n  CTE Scan on recent: 2000 0") == "sound, starts, inherits"
}

test "a CTE that changes a table ran to its end, though its scan was stopped" {
  expect verdicts("""
    Limit: 10 10
      CTE gone
        {each("Insert", "Update", "Delete", "Merge")} on orders: 100000 50
          Seq Scan on orders: 100000 50
      CTE Scan on gone: 100000 10
    """)
    == "sound, inherits, starts, stopped by 1"
}

test "a stop that begins inside a CTE that changes a table still counts" {
  expect verdicts("""
    Limit: 10 10
      CTE gone
        Delete on orders: 50 50
          Limit: 50 50
            Seq Scan on orders: 100000 50
      CTE Scan on gone: 100000 10
    """)
    == "sound, sound, sound, stopped by 3, stopped by 1"
}

test "a CTE whose top step only merges its inputs can be stopped" {
  top = each("Merge Append", "Merge Left Join")
  expect verdicts("Limit: 10 10\n  CTE c\n    {top}: 100000 10\n  CTE Scan on c: 100000 10")
    == "sound, stopped by 1, stopped by 1"
}

type Kind = limit | sort | append | change | scan | idle_scan
data Drawn { climb: u8, kind: Kind, is_cte: Bool, pick: u8 }

// Each step but a Limit gives too few rows, so its excuse shows whether it was stopped. A CTE can
// be scanned once its own branch has ended, and until its parent's does.
test "wherever a CTE is printed, it's stopped just when its scans are, unless it changes a table" (
  steps: List<Drawn>,
) {
  var outline = "Limit: 10 10", path: List<Size> = [0]
  var ctes = List<(Size, Size)>(), readings = List<(Size, Size)>()
  var inside_changes = List<(Size, Size)>()
  for index, step in steps {
    at = index + 1
    path.truncate(max(1, path.size - Int(step.climb % 3)))
    margin = " ".repeat(path.size * 4 - 2)
    in_scope = ctes.filter(((cte, parent)) => path.has(parent) and not path.has(cte))
    var line = if step.kind == :limit { "Limit: 10 10" } else { "Append: 9000 10" }
    if step.kind == :sort { line = "Sort: 9000 10" }
    if step.kind == :change { line = "Update on t: 9000 10" }
    if step.kind is :scan | :idle_scan and not in_scope.is_empty() {
      cte = in_scope[Int(step.pick) % in_scope.size].0
      line = "CTE Scan on c{cte}: 9000 {if step.kind == :scan { "10" } else { "never" }}"
      if step.kind == :scan { readings.push((cte, at)) }
    }

    if step.is_cte and step.kind is not :limit | :idle_scan {
      outline.add("\n{margin}CTE c{at}")
      ctes.push((at, path[path.size - 1]))
    }

    outline.add("\n{margin}  {line}")
    path.push(at)
    for (cte, _) in ctes {
      if steps[cte - 1].kind == :change and path.has(cte) { inside_changes.push((cte, at)) }
    }
  }

  excuses = assess(sketch(outline), 10.0).map(it => it.excuse)
  for (cte, _) in ctes {
    of_scans = readings.filter(it => it.0 == cte).map(it => excuses[it.1])
    is_stopped = steps[cte - 1].kind != :change
      and not of_scans.is_empty()
      and of_scans.all(excuse => excuse is not none)
    expect excuses[cte] == if is_stopped { of_scans[0] } else { none }
  }

  // No stop gets into one that changes a table from outside.
  for (cte, at) in inside_changes {
    if excuses[at] is some(:stopped(by)) { expect inside_changes.has((cte, by)) }
  }
}
