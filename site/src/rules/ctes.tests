import ../testing/sketch { identifier, sketch }

const letters: List<Text> = ["a", "_", "1", "B", " ", `"`, "é"]

type Spelling = List<u8> where it.size <= 4

test "a scan finds its CTE by any name" (spelling: Spelling, has_alias: Bool) {
  name = "x{spelling.map(letter => letters[letter % 7]).join("")}z"
  plan = sketch("""
    Result: 1 1
      CTE x
        Result: 1 1
      CTE {name}2
        Result: 1 1
      CTE {name} x
        Result: 1 1
      CTE {name}
        Result: 1 1
      CTE Scan on {identifier(name)}{if has_alias { " x" } else { "" }}: 1 1
    """)
  expect scanned_cte(plan, 5) == 4
}
