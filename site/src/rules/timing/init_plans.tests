import ../../testing/sketch { sketch }

// In an outline, a line that has no colon is a heading or a detail.
fn readers_of(outline: Text, init_plan: Size) -> List<Size> {
  find_init_readers(sketch(outline))[init_plan].keys().sorted()
}

test "a reader is the step that the InitPlan is under, or any below that and outside the InitPlan" {
  (heading, name) = each(("InitPlan 1 (returns $0,$1)", "$1"), ("InitPlan 1", "(InitPlan 1).col2"))
  expect readers_of(
    """
      Append: 1 1
        Filter {name}
        Holder: 1 1
          Filter {name}
          CTE c
            Earlier: 1 1
              Filter {name}
          {heading}
            Top: 1 1
              Filter {name}
              Inside: 1 1
                Filter {name}
          Input: 1 1
            SubPlan 2
              Deep: 1 1
                Filter {name} {name}
        Beside: 1 1
          Filter {name}
      """,
    3,
  ) == [1, 2, 6]
}

test "an InitPlan is only named in the way that its heading gives" {
  (heading, name) = each(
    ("InitPlan 1 (returns $1)", "(InitPlan 1).col1"),
    ("InitPlan 1", "$1"),
    ("InitPlan 1", "(InitPlan 10).col1"),
    ("SubPlan 1 (returns $1)", "$1"),
  )
  expect readers_of("Result: 1 1\n  Filter {name}\n  {heading}\n    Scan: 1 1", 1).is_empty()
}

const nested_gathers = """
  Gather: 1 1
    InitPlan 1 (returns $1)
      Scan: 1 1
    SubPlan 2
      Scan: 1 1
        Filter $1
    Append: 1 1
      InitPlan 3 (returns $3)
        Scan: 1 1
      Gather Merge: 1 1
        Scan: 1 1
          Filter $1 $3
      Scan: 1 1
        Filter $1 $3
  """

test "the outermost Gather that's between a reader and the InitPlan reads it instead, just once" {
  expect readers_of(nested_gathers, 1) == [0, 2]
  expect readers_of(nested_gathers, 4) == [5, 7]
}
