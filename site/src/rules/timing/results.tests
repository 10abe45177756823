test returned_by {
  "InitPlan 1 (returns $0)"      => ["$0"]
  "InitPlan 12 (returns $9,$10)" => ["$9", "$10"]
  "InitPlan 1"                   => ["InitPlan 1"]
}

test "a result is named by a whole word that isn't in quotes" {
  (details, names) = each(
    ("Index Cond: (id = $1)", "$1"),
    ("Filter: ((a > $10) AND (b = ANY ($2::integer[])))", "$10, $2"),
    ("Params Evaluated: $0, $1", "$0, $1"),
    ("Output: (InitPlan 1).col1, ((InitPlan 10).col23)::text", "InitPlan 1, InitPlan 10"),
    ("Filter: ((SubPlan 1).col1 AND (InitPlan 1) AND InitPlan 1)", ""),
    ("Filter: (a$1 = $ + $1a + $$1)", ""),
    (`Filter: (("$1" = '$2') OR (note = '(InitPlan 1).col1'))`, ""),
    ("Filter: ((note = 'it''s $1') AND (é = $2))", "$2"),
    (`Filter: (("it's" = $1) AND (note = '5"') AND (id = $2))`, "$1, $2"),
    ("Filter: ((note = 'costs\n$1 each') AND (id = $2))", "$2"),
    ("Index Cond: (note = 'cut\nFilter: (id = $2)", "$2"),
    ("Worker 0:  $1", ""),
    ("Filter: (id = (InitPlan ", ""),
  )
  expect named_in(details.lines().map(line => "{line}")).join(", ") == names
}

test "nothing in quotes is a name, and what follows them is" (text: Text) {
  expect named_in(["Filter: ('{text.replace("'", "''")} $1' = $2)"]) == ["$2"]
}

test "any text can be searched" (before: Text, after: Text) {
  opening = each("$", "$1", "(InitPlan ", "(InitPlan 1")
  expect named_in(["{before}{opening}{after}"]).all(name => name.size >= 2)
}
